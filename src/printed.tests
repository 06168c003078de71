// Holds what the command prints for a random release against what the model makes of it. The model
// doesn't say why a column is incomplete, or why a step is refused, so those reasons are cut off.
import ./model { ColumnState, Outcome, is_safe, last_retire }
import ./model_text { action_title }
import ./samples { Sample }

pub fn check_overview(sample: Sample, output: Str) {
  [timeline, summary, verdict] = paragraphs(output) else panic("expected three paragraphs")
  check_timeline(sample.outcomes, timeline)
  check_summary(sample.outcomes, summary)
  check_verdict(sample, verdict)
}

pub fn check_close_up(sample: Sample, number: Int, output: Str) {
  sections = paragraphs(output)
  expect sections.size == if number == 0 { 2 } else { 3 }

  outcome = sample.outcomes[number]
  heading: Text = if number == 0 {
    "At the start"
  } else {
    "After step {number} ({title(outcome)})"
  }

  expect sections[0][0] == "{heading}, live: {live(outcome)}"
  expect sections[0][1..].map(without_cause).sorted()
    == outcome.world.column_states().map(described).sorted()

  if number > 0 {
    opening = if outcome.permits_rollback { "Rollback is possible." } else { "No rollback: " }
    expect sections[1][0].starts_with(opening)
    expect sections[1][1..]
      == outcome.moves_back.map(((step, move)) => "  undo step {step}: {action_title(move)}")
  }

  check_verdict(sample, sections[sections.size - 1])
}

fn check_timeline(outcomes: [Outcome], lines: [Text]) {
  var rows = List<Text>(), notes = List<List<Text>>()
  for line in lines[1..] {
    if line.starts_with("    ") {
      notes[rows.size - 1].push(without_cause(line.trim()))
    } else {
      rows.push(line.words().list().join(" "))
      notes.push([])
    }
  }

  expect rows == List.filled_by(outcomes.size, number => row(number, outcomes))

  // Every change is noted, and every note is true. One may just give a new cause.
  for number in 1..outcomes.size {
    before = outcomes[number - 1].world.column_states()
    now = outcomes[number].world.column_states()
    for column in now {
      was = before.first_where(other => other.serial == column.serial)
      if status(column) != (was.map(other => status(other)) else "is complete") {
        expect notes[number].has("{column.name} {status(column)}")
      }
    }

    for note in notes[number] {
      expect now.any(column => note == "{column.name} {status(column)}")
    }
  }
}

fn row(number: Int, outcomes: [Outcome]) -> Text {
  outcome = outcomes[number]
  permits = if number == 0 { "" } else if outcome.permits_rollback { " yes" } else { " no" }
  mark = if outcome.is_refused {
    " <- REFUSED"
  } else if outcome.goes_well() and last_retire(outcomes) != number {
    ""
  } else {
    " <- UNSAFE"
  }

  "{number} {live(outcome)}{permits} {title(outcome)}{mark}"
}

fn check_summary(outcomes: [Outcome], lines: [Text]) {
  first_without = outcomes.find_where(outcome => not outcome.permits_rollback) else outcomes.size
  last = first_without - 1
  named: Text = if last == 0 { "none" } else { "{last} ({title(outcomes[last])})" }
  expect lines[0] == "Last step that still permits rollback: {named}"
  if first_without == outcomes.size {
    expect lines.size == 1
    return
  }

  expect lines[1].starts_with("No rollback after step {first_without}: ")
  var reopened = List<Int>()
  for number in first_without..outcomes.size {
    if outcomes[number].permits_rollback { reopened.push(number) }
  }

  expect reopened == lines[2..].flat_map(
    line => steps_in(line.trim_prefix("It's possible again after ").trim_suffix("."))
  )
}

const none_live = "no version is live from here to the end of the plan"

fn check_verdict(sample: Sample, lines: [Text]) {
  if is_safe(sample.outcomes) {
    expect lines == ["SAFE: every query of every live version is valid at every step."]
    return
  }

  count = lines.size - 1
  expect lines[count] == "UNSAFE: {count} problem{if count == 1 { "" } else { "s" }}."

  var reported = Set<(Int, Text)>(), expected = Set<(Int, Text)>()
  for line in lines[..count] {
    [place, steps, message, ..] = line.split_text(": ").list() else panic("expected a problem")
    for number in steps_in(steps) { reported.add((number, without_cause(message))) }

    // The place is the line of that step, or of that query.
    line_number = place.trim_prefix("-:").to_int() else panic("expected a line number")
    source = sample.text.lines()[line_number - 1]
    if message.strip_prefix("in its undo block, can't ") is some(action) {
      expect source.starts_with(title(sample.outcomes[steps_in(steps)[0]]))
      expect source.cut_text(" undo ").1 is some(block) and block.contains(action)
    } else if message == none_live {
      expect source.starts_with(title(sample.outcomes[steps_in(steps)[0]]))
    } else {
      query = message.cut(' ').0.cut('/').1
      expect source.starts_with(query else message.trim_prefix("can't "))
    }
  }

  for number, outcome in sample.outcomes {
    if outcome.is_refused { expected.add((number, "can't {title(outcome)}")) }
    if outcome.undo_mistake is some(action) {
      expected.add((number, "in its undo block, can't {action_title(action)}"))
    }

    if last_retire(sample.outcomes) == number { expected.add((number, none_live)) }
    for fault in outcome.faults() { expected.add((number, fault)) }
  }

  expect reported == expected
}

fn title(outcome: Outcome) -> Text {
  outcome.step.map(step => action_title(step.action)) else "start"
}

fn live(outcome: Outcome) -> Text {
  names = outcome.world.live_versions()
  if names.is_empty() { "none" } else { names.join(" ") }
}

fn status(column: ColumnState) -> Text {
  if column.is_stale {
    "may be stale"
  } else if column.has_null {
    "may have nulls"
  } else {
    "is complete"
  }
}

fn described(column: ColumnState) -> Text {
  required = if column.is_required { ", required" } else { "" }
  with_default = if column.has_default { ", with a default" } else { "" }
  with_trigger = column.trigger_source.map(source => ", with a trigger from {source}") else ""
  "  {column.name} {status(column)}{required}{with_default}{with_trigger}"
}

fn paragraphs(output: Str) -> List<List<Text>> {
  output.split_text("\n\n").map(paragraph => paragraph.lines().map(line => "{line}"))
}

fn without_cause(line: Str) -> Text {
  (before, rest) = line.cut_text(" (")
  "{before}{rest?.cut(')').1 else ""}"
}

// Reads "step 3" or "steps 0-2, 4".
fn steps_in(text: Str) -> List<Int> {
  var numbers = List<Int>()
  for range in text.words().list()[1..] {
    ends = range.trim_suffix(",").split('-').map(end => end.to_int() else panic("expected a step"))
    for number in ends[0]..=ends[ends.size - 1] { numbers.push(number) }
  }

  numbers
}
