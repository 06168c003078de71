// Draws random releases, each with what the model makes of it.
import random { Rng }
import ./model {
  Action, Outcome, Query, Read, StartingColumn, Step, Version, World, is_safe, judge, last_retire,
  opposite,
}
import ./model_table { Change, NewColumn, Trigger, Write }
import ./model_text { plan_text, table_text, trigger_text, version_text }

const version_count = 3
const step_count = 8

// Few names are drawn, and some more often than others, so that steps and queries meet.
pub type Dice { rng: Rng, table_names: List<Text>, has_triggers: Bool, has_replaces: Bool }

// Half of the seeds keep to one table, where columns meet most often.
pub fn Dice.new(seed: Int, has_triggers: Bool = false, has_replaces: Bool = false) -> Dice {
  Dice {
    rng: random.new(seed),
    table_names: if seed % 2 == 0 { ["t"] } else { ["t", "t", "u", "u", "w"] },
    has_triggers,
    has_replaces,
  }
}

pub fn Dice.below(edit self, limit: Int) -> Int { @rng.below(limit) }
fn Dice.chance(edit self, percent: Int) -> Bool { @below(100) < percent }
fn Dice.column(edit self) -> Text { ["a", "a", "b", "b", "c"][@below(5)] }

fn Dice.table_name(edit self) -> Text {
  at = @below(@table_names.size)
  @table_names[at]
}

// No column comes up twice.
fn Dice.columns(edit self, draws: Int) -> List<Text> {
  Set.of(List.filled_by(draws, _ => @column())).keys()
}

fn Dice.writes(edit self, draws: Int) -> List<Write> {
  @columns(draws).map(column => Write { column, is_nullable: @chance(30) })
}

fn Dice.reads(edit self, own_table: Text, count: Int) -> List<Read> {
  List.filled_by(count, _ => Read {
    table_name: if @chance(40) { @table_name() } else { own_table },
    column: @column(),
    is_nullable: @chance(30),
  })
}

fn Dice.query(edit self) -> Query {
  table_name = @table_name()
  filters = @reads(table_name, if @chance(30) { 1 } else { 0 })
  match @below(10) {
    0..=2 => Query { verb: :select, table_name, reads: @reads(table_name, @below(2)) + filters }
    3..=5 => Query { verb: :insert, table_name, writes: @writes(@below(4)) }
    6..=8 => Query { verb: :update, table_name, reads: filters, writes: @writes(1 + @below(3)) }
    else => Query { verb: :delete, table_name, reads: filters }
  }
}

fn Dice.new_column(edit self, name: Text, copy_percent: Int) -> NewColumn {
  NewColumn {
    name,
    copy_of: if @chance(copy_percent) { @column() } else { none },
    is_required: @chance(20),
    has_default: @chance(50),
  }
}

fn Dice.trigger(edit self) -> Trigger {
  Trigger { column: ["a", "b", "c"][@below(3)], source: @column() }
}

fn Dice.change(edit self) -> Change {
  (name, other, flag) = (@column(), @column(), @chance(50))
  if @has_triggers and @chance(35) { return :set_trigger(@trigger(), flag) }
  match @below(9) {
    0 | 1 => :add(@new_column(name, copy_percent: 80))
    2 => :drop(name)
    3 => :rename(name, other)
    4 => :set_required(name, flag)
    5 => :set_default(name, flag)
    6 => :fill(name)
    else => :fill_from(name, other)
  }
}

fn Dice.action(edit self) -> Action {
  if @has_replaces and @chance(35) {
    return :replace(@below(version_count), @below(version_count))
  }

  name = @table_name()
  match @below(if @table_names.size == 1 { 28 } else { 34 }) {
    0..=9 => :set_live(@below(version_count), @chance(50))
    10..=27 => :alter(name, @change())
    28..=30 =>
      :create(name, @columns(@below(4)).map(column => @new_column(column, copy_percent: 25)))
    31 => :drop(name)
    else => :rename(name, @table_name())
  }
}

fn Dice.starting_columns(edit self) -> List<StartingColumn> {
  var columns = List<StartingColumn>()
  (counts, copy_percent) = if @has_triggers { ([2, 3, 3, 3], 90) } else { ([1, 2, 2, 3], 60) }
  for at, name in ["a", "b", "c"].first_items(counts[@below(4)]) {
    source: StartingColumn? = if at > 0 and @chance(copy_percent) {
      columns[@below(at)]
    } else {
      none
    }

    copy_of = source?.column.name
    columns.push(StartingColumn {
      column: NewColumn { name, copy_of, is_required: @chance(35), has_default: @chance(25) },
      is_filled: @chance(50),
      is_synced: source is some(named)
        and @chance(75)
        and (named.is_synced or named.column.copy_of is none),
    })
  }

  columns
}

// Returns the next version's declaration, and all of its queries.
fn Dice.version(edit self, earlier: [Version]) -> (Text, Version) {
  base: Int? = if not earlier.is_empty() and @chance(50) { @below(earlier.size) } else { none }
  var queries: Version = if base is some(number) { earlier[number] } else { Map() }
  var entries = Map<Int, Query?>()
  for number in 0..3 {
    if @chance(35) {
      queries[number] = @query()
      entries[number] = queries[number]
    } else if @chance(30) and queries.swap_remove(number) is not none {
      entries[number] = none
    }
  }

  (version_text(earlier.size, base, entries), queries)
}

// Each query and each step has a line of the text to itself. Outcome 0 is the start.
pub data Sample { text: Text, outcomes: List<Outcome> }

// Left to chance, hardly any plan would be safe. So half are careful, and avoid most mistakes.
pub fn Dice.release(edit self) -> Sample {
  is_careful = @chance(50)
  loop {
    var (declarations, start) = @tables_and_versions()
    live = [0, 1, 2].first_items([1, 1, 1, 2, 2, 3][@below(6)])
    for version in live {
      start = start.after(:set_live(version, true)) else panic("it's live")
    }

    if is_careful and not start.faults().is_empty() { continue }

    outcomes = @plan(start, is_careful)
    declarations.push(plan_text(live.reversed(), outcomes.filter_map(outcome => outcome.step)))
    @rng.shuffle(edit declarations)
    return Sample { text: declarations.join(""), outcomes }
  }
}

fn Dice.tables_and_versions(edit self) -> (List<Text>, World) {
  var declarations = List<Text>(), versions = List<Version>()
  for _ in 0..version_count {
    (text, queries) = @version(versions)
    declarations.push(text)
    versions.push(queries)
  }

  var world = World(versions)
  for name in Set.of(@table_names).keys().first_items(2) {
    columns = @starting_columns()
    declarations.push(table_text(name, columns))
    world.adopt(name, columns)
    for _ in 0..(if @has_triggers { @below(6) } else { 0 }) {
      trigger = @trigger()
      world = world.after(:alter(name, :set_trigger(trigger, true))) else continue
      declarations.push("{trigger_text(name, trigger)}\n")
    }
  }

  (declarations, world)
}

// Returns the start's outcome, and then each step's. Most steps that would be refused are drawn
// again.
fn Dice.plan(edit self, start: World, is_careful: Bool) -> List<Outcome> {
  var outcomes: List<Outcome> = [Outcome { world: start }]
  while outcomes.size <= step_count {
    before = outcomes[outcomes.size - 1]
    step = @step()
    if before.world.after(step.action) is none and @chance(85) { continue }

    outcome = judge(step, outcomes)
    loses_rollback = before.permits_rollback and not outcome.permits_rollback
    if is_careful and not outcome.goes_well() and @chance(95) { continue }
    if is_careful and loses_rollback and @chance(60) { continue }
    outcomes.push(outcome)
  }

  outcomes
}

// Most drops try to bring back what they dropped. Any other undo block has the usual reversal, or
// another action, or both, or neither.
fn Dice.step(edit self) -> Step {
  action = @action()
  if @chance(70) and @rebuild(action) is some(undo) { return Step { action, undo } }
  if @chance(75) { return Step { action, undo: none } }
  usual = opposite(action) else []
  Step { action, undo: usual.first_items(@below(3)) + List.filled_by(@below(2), _ => @action()) }
}

fn Dice.rebuild(edit self, dropping: Action) -> List<Action>? {
  match dropping {
    :drop(t) => [:create(t, @starting_columns().map(declared => declared.column))]
    :alter(t, :drop(name)) => {
      column = @new_column(name, copy_percent: 80)
      var actions: List<Action> = [:alter(t, :add(column))]
      if column.copy_of is some(source) and @chance(50) {
        actions.push(:alter(t, :fill_from(name, source)))
      }

      actions
    }
    else => none
  }
}

test "the releases have a fair share of each verdict" {
  var dice = Dice(each(0, 1), has_triggers: each(false, true))
  plans = List.filled_by(500, _ => dice.release().outcomes)
  steps = plans.flat_map(outcomes => copy outcomes[1..])
  expect 100 <= plans.count(outcomes => is_safe(outcomes)) <= 400
  expect 800 <= steps.count(step => step.permits_rollback) <= 3200
  expect steps.count(step => step.is_refused) >= 400
  expect steps.count(step => step.undo_mistake is not none) >= 100
  expect plans.count(outcomes => last_retire(outcomes) is not none) >= 30
  expect steps.count(step => step.world.column_states().any(column => column.is_stale)) >= 400
}

test "the releases with triggers have a fair share of chains and loops" {
  var dice = Dice(each(0, 1), has_triggers: true)
  var chains = 0, loops = 0
  for _ in 0..500 {
    for outcome in dice.release().outcomes {
      sources =
        Map.of(outcome.world.column_states(), column => (column.name, column.trigger_source))
      some(some(source)) = sources.get("t.c") else continue
      further = sources["t.{source}"] else continue
      if further == "c" { loops += 1 } else { chains += 1 }
    }
  }

  expect chains >= 200 and loops >= 100
}

test "the releases with replaces have a fair share that break a query only while both are live" {
  var dice = Dice(each(0, 1), has_replaces: true)
  replaces = List
    .filled_by(500, _ => dice.release().outcomes)
    .flat_map(outcomes => outcomes.filter(outcome => outcome.step?.action is some(:replace(_, _))))
  expect replaces.count(step => step.goes_well() and step.permits_rollback) >= 100
  expect replaces.count(step => step.is_refused) >= 100
  expect replaces.count(
    step => not step.faults_during.is_empty() and step.world.faults().is_empty()
  ) >= 30
}
