// Lays out what the command prints.
import ./database { Database }
import ./release { Release }
import ./review { Review }
import ./rollback { Rollback }
import ./syntax { Location }
import ./wording

pub fn overview(planned: Release, reviewed: Review) -> Text {
  paragraphs([
    timeline(planned, reviewed),
    rollback_summary(planned, reviewed),
    verdict(planned, reviewed),
  ])
}

// Shows the database after one step, and the whole way back from there.
pub fn close_up(planned: Release, reviewed: Review, number: Int) -> Text {
  require 0 <= number <= planned.steps.size

  state = reviewed.stages[number].state
  heading: Text = if number == 0 {
    "At the start"
  } else {
    "After step {number} ({planned.steps[number - 1].action})"
  }

  var sections: List<List<Text>> = [["{heading}, live: {live_versions(state)}"] + columns(state)]
  if number > 0 {
    sections.push(way_back(Rollback.of(planned, reviewed.stages[..number + 1])))
  }

  sections.push(verdict(planned, reviewed))
  paragraphs(sections)
}

fn paragraphs(sections: [List<Text>]) -> Text {
  sections.map(lines => lines.join("\n") + "\n").join("\n")
}

fn columns(state: Database) -> List<Text> {
  var lines = List<Text>()
  for table_name, owner in state.schema {
    for name in owner.columns.keys().sorted_by(key => owner.columns[key].id) {
      column = owner.columns[name]
      required = if column.is_required { ", required" } else { "" }
      with_default = if column.has_default { ", with a default" } else { "" }
      with_trigger =
        owner.triggers.get(name).map(source => ", with a trigger from {source}") else ""
      status = wording.completeness(owner, name)
      lines.push("  {table_name}.{name} {status}{required}{with_default}{with_trigger}")
    }
  }

  lines
}

fn way_back(back: Rollback) -> List<Text> {
  heading: Text = if back.obstacle is some(obstacle) {
    "No rollback: {wording.obstacle(obstacle)}"
  } else {
    "Rollback is possible."
  }

  [heading] + back.moves.map(move => "  undo step {move.undoes}: {move.action}")
}

// A row for each step, and below it the columns that it made complete or incomplete.
fn timeline(planned: Release, reviewed: Review) -> List<Text> {
  live = reviewed.stages.map(stage => live_versions(stage.state))
  var width = "live".size
  for names in live { width = max(width, names.size) }

  var lines: List<Text> = [
    row(width, "step", "live", "rollback", "action"),
    row(width, "0", live[0], "", "start{mark(reviewed, 0)}"),
  ]
  for index, step in planned.steps {
    number = index + 1
    stage = reviewed.stages[number]
    permits = if reviewed.obstacles.has(number) { "no" } else { "yes" }
    lines.push(
      row(width, "{number}", live[number], permits, "{step.action}{mark(reviewed, number)}")
    )
    for change in changes(reviewed.stages[index].state, stage.state) {
      lines.push(row(width, "", "", "", "  {change}"))
    }
  }

  lines
}

fn row(live_width: Int, number: Str, live: Str, permits_rollback: Str, text: Str) -> Text {
  "{number.pad_start(4)}  {live.pad_end(live_width)}  {permits_rollback.pad_end(8)}  {text}"
}

fn mark(reviewed: Review, number: Int) -> Text {
  match reviewed.hazards_at(number).first() {
    none => ""
    some(:refused(_)) => "  <- REFUSED"
    some(_) => "  <- UNSAFE"
  }
}

fn live_versions(state: Database) -> Text {
  if state.live.is_empty() { "none" } else { state.live.keys().sorted().join(" ") }
}

// Columns are matched by their ids, so a rename isn't a change. Nor is a new, complete column.
fn changes(before: Database, after: Database) -> List<Text> {
  var earlier = Map<(Int, Int), Text>()
  for _, was in before.schema {
    for name, column in was.columns {
      earlier[(was.id, column.id)] = wording.completeness(was, name)
    }
  }

  var lines = List<Text>()
  for table_name, now in after.schema {
    for name, column in now.columns {
      status = wording.completeness(now, name)
      if status != (earlier.get((now.id, column.id)) else wording.complete) {
        lines.push("{table_name}.{name} {status}")
      }
    }
  }

  lines
}

fn rollback_summary(planned: Release, reviewed: Review) -> List<Text> {
  if planned.steps.is_empty() { return ["The plan has no steps to roll back."] }

  last = reviewed.last_rollback_step()
  named: Text = if last == 0 { "none" } else { "{last} ({planned.steps[last - 1].action})" }
  var lines: List<Text> = ["Last step that still permits rollback: {named}"]
  if reviewed.obstacles.get(last + 1) is some(obstacle) {
    lines.push("No rollback after step {last + 1}: {wording.obstacle(obstacle)}")
  }

  var reopened = List<Int>()
  for number in last + 1..=planned.steps.size {
    if not reviewed.obstacles.has(number) { reopened.push(number) }
  }

  if not reopened.is_empty() {
    lines.push("It's possible again after {step_numbers(reopened)}.")
  }

  lines
}

fn verdict(planned: Release, reviewed: Review) -> List<Text> {
  if reviewed.is_safe() {
    return ["SAFE: every query of every live version is valid at every step."]
  }

  found = problems(planned, reviewed)
  var lines =
    found.map((problem, numbers) => "{problem.at}: {step_numbers(numbers)}: {problem.message}")
  lines.push("UNSAFE: {found.size.with_noun("problem", "problems")}.")
  lines
}

data Problem { at: Location, message: Text }

// Each problem is there once, with the steps that it lasts for.
type Problems = Map<Problem, List<Int>>

fn problems(planned: Release, reviewed: Review) -> Problems {
  var found: Problems = Map()
  for number, stage in reviewed.stages {
    for hazard in reviewed.hazards_at(number) {
      // The start has no step to blame, but only its queries can be at fault.
      match hazard {
        :refused(reason) => {
          step = planned.steps[number - 1]
          record(edit found, number, step.at, wording.refused(step.action, reason))
        }
        :undo_mistake(mistake) =>
          record(edit found, number, planned.steps[number - 1].at, wording.undo_mistake(mistake))
        :shutdown => record(edit found, number, planned.steps[number - 1].at, wording.shutdown)
        :broken_queries => for fault in stage.faults() {
          record(edit found, number, fault.at, wording.query_fault(fault))
        }
      }
    }
  }

  found
}

fn record(edit found: Problems, number: Int, at: Location, take message: Text) {
  edit numbers = found.get_or_insert(Problem { at, message }, [])
  if numbers.last() != number { numbers.push(number) }
}

// Joins rising numbers into ranges.
fn step_numbers(numbers: [Int]) -> Text {
  var ranges = List<Text>(), first = 0
  for at, number in numbers {
    if numbers.get(at + 1) == number + 1 { continue }
    ranges.push(if at == first { "{number}" } else { "{numbers[first]}-{number}" })
    first = at + 1
  }

  "{if numbers.size == 1 { "step" } else { "steps" }} {ranges.join(", ")}"
}

expect step_numbers([3]) == "step 3"
expect step_numbers([0, 1, 2, 4, 6, 7]) == "steps 0-2, 4, 6-7"
