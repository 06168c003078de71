// A slow model that shares nothing with the checker. Its tables have real rows, and it runs the
// live queries until it has every row that they could make. Then it looks at the rows. Its
// verdict on a plan, and its rollback, come last.
import ./model_table { Change, NewColumn, Row, Table, Write }

pub type Verb = select | insert | update | delete
pub data Read { table_name: Text, column: Text, is_nullable: Bool }
pub data Query { verb: Verb, table_name: Text, reads: List<Read> = [], writes: List<Write> = [] }

pub type Action =
  | set_live(version: Int, Bool)
  | replace(outgoing: Int, incoming: Int)
  | create(table_name: Text, List<NewColumn>)
  | drop(table_name: Text)
  | rename(table_name: Text, new_name: Text)
  | alter(table_name: Text, Change)

pub data Step { action: Action, undo: List<Action>? }

// A version's queries, by the numbers in their names.
pub type Version = Map<Int, Query>

pub data StartingColumn { column: NewColumn, is_filled: Bool, is_synced: Bool }

pub type World {
  versions: List<Version>,
  live: Set<Int> = Set(),
  tables: Map<Text, Table> = Map(),
  next_serial: Int = 0,
}

pub fn World.new(versions: [Version]) -> World { World { versions } }

// Adds a table that has a bad row for each thing that its columns don't promise.
pub fn World.adopt(edit self, name: Text, columns: [StartingColumn]) {
  var found = Table.created(columns.map(declared => declared.column), @next_serial) else {
    panic("a starting table has to make sense")
  }

  for at, declared in columns {
    if not declared.column.is_required and not declared.is_filled { found.plant_null(at) }
    if declared.column.copy_of is not none and not declared.is_synced { found.plant_stale(at) }
  }

  @tables[name] = found
  @next_serial += columns.size
}

// Returns none if the action can't be taken.
pub fn World.after(self, action: Action) -> World? {
  var next = copy self
  match action {
    :set_live(version, is_live) => {
      if @live.has(version) == is_live { return none }
      if is_live { next.live.add(version) } else { next.live.swap_remove(version) }
    }
    :replace(outgoing, incoming) => {
      if not @live.has(outgoing) { return none }
      return (try @after(:set_live(incoming, true))).after(:set_live(outgoing, false))
    }
    :create(name, columns) => {
      if @tables.has(name) { return none }
      next.tables[name] = try Table.created(columns, @next_serial)
      next.next_serial += columns.size
    }
    :drop(name) => if next.tables.swap_remove(name) is none { return none }
    :rename(name, new_name) => {
      if @tables.has(new_name) { return none }
      renamed = try next.tables.swap_remove(name)
      next.tables[new_name] = renamed
    }
    :alter(name, change) => {
      next.tables[name] = try (try @tables.get(name)).after(change, @next_serial)
      next.next_serial += 1
    }
  }

  next.run_queries()
  next
}

// Returns the first action that's refused, unless it would have been taken if every row were good.
pub fn World.mistake_in(self, block: [Action]) -> Action? {
  var world = copy self
  for action in block {
    world = world.after(action) else {
      for name in world.tables.keys() { world.tables[name].mend() }
      return if world.after(action) is none { action } else { none }
    }
  }

  none
}

// Says of each live query how it fails, or gets a wrong answer, in the words of the report.
pub fn World.faults(self) -> Set<Text> {
  var found = Set<Text>()
  for version in @live {
    for number, query in @versions[version] {
      all = @missing(query) + @violations(query) + @wrong_answers(query)
      found.extend(all.map(fault => "v{version}/q{number} {fault}"))
    }
  }

  found
}

// Says how queries fail halfway through an action, which only a replace has time for.
pub fn World.faults_during(self, action: Action) -> Set<Text> {
  if action is :replace(outgoing, incoming) and @live.has(outgoing) {
    @after(:set_live(incoming, true))?.faults() else Set()
  } else {
    Set()
  }
}

fn World.missing(self, query: Query) -> List<Text> {
  own = query.table_name
  if not @tables.has(own) { return ["uses the table {own}, which doesn't exist"] }
  named = query.reads.map(read => (read.table_name, read.column))
    + query.writes.map(write => (own, write.column))
  named
    .filter(((table_name, column)) => @tables.get(table_name)?.find(column) is none)
    .map(((table_name, column)) => "uses {table_name}.{column}, which doesn't exist")
}

fn World.violations(self, query: Query) -> List<Text> {
  target = @tables.get(query.table_name) else return []
  made = rows_made_by(query, target)
  var found = List<Text>()
  for at, column in target.columns {
    if column.is_required and made.any(row => row[at].value is none) {
      found.push("may leave {query.table_name}.{column.name} null, but it's required")
    }
  }

  found
}

fn World.wrong_answers(self, query: Query) -> List<Text> {
  var found = List<Text>()
  for read in query.reads {
    source = @tables.get(read.table_name) else continue
    at = source.find(read.column) else continue
    if source.is_stale(at) {
      found.push("reads {read.table_name}.{read.column}, which may be stale")
    } else if source.has_null(at) and not read.is_nullable {
      found.push("needs a value in {read.table_name}.{read.column}, which may have nulls")
    }
  }

  found
}

pub fn World.live_versions(self) -> List<Text> {
  @live.keys().sorted().map(version => "v{version}")
}

// The name is qualified by the table's. The serial number follows a column through renames.
pub data ColumnState {
  name: Text,
  serial: Int,
  has_null: Bool,
  is_stale: Bool,
  is_required: Bool,
  has_default: Bool,
  trigger_source: Text?,
}

pub fn World.column_states(self) -> List<ColumnState> {
  var states = List<ColumnState>()
  for table_name, owner in @tables {
    for at, column in owner.columns {
      states.push(ColumnState {
        name: "{table_name}.{column.name}",
        serial: column.serial,
        has_null: owner.has_null(at),
        is_stale: owner.is_stale(at),
        is_required: column.is_required,
        has_default: column.has_default,
        trigger_source: owner.triggers.first_where(
          trigger => trigger.column == column.name
        )?.source,
      })
    }
  }

  states
}

pub fn World.is_back_at(self, start: World) -> Bool {
  for table_name, then in start.tables {
    now = @tables.get(table_name) else return false
    for was, column in then.columns {
      at = now.find(column.name) else return false
      if now.columns[at].fact != column.fact { return false }
      if not now.is_stale(at) { continue }

      // Where every copy is stale, each may hold values that no other has.
      is_replaced = now.columns[at].serial != column.serial
      if not then.is_stale(was)
          or (is_replaced and now.group(at).all(other => now.is_stale(other))) {
        return false
      }
    }
  }

  @live == start.live
}

fn World.run_queries(edit self) {
  queries = @live.keys().flat_map(version => @versions[version].values())
  runnable = queries.filter(query => @missing(query).is_empty())
  for table_name in @tables.keys() {
    edit target = @tables[table_name]
    loop {
      before = target.rows.size
      for query in runnable {
        if query.table_name != table_name { continue }

        // A constraint rejects one call of a query, and lets the next one through.
        accepted = rows_made_by(query, target).filter(row => not target.violates(row))
        target.rows.extend(accepted)
      }

      if target.rows.size == before { break }
    }
  }
}

// Returns the rows that the query may try to store. Any row may also escape a `where`, so a delete
// takes none away.
fn rows_made_by(query: Query, target: Table) -> List<Row> {
  match query.verb {
    :select | :delete => []
    :insert => target.variants([target.default_row(query.writes)], query.writes)
    :update => target.variants(target.rows.keys(), query.writes)
  }
}

// What's true after a step. A plan has a list of these, which begins with one for the start.
pub data Outcome {
  step: Step? = none,
  is_refused: Bool = false,
  undo_mistake: Action? = none,
  faults_during: Set<Text> = Set(),
  world: World,
  moves_back: List<(Int, Action)> = [],
  permits_rollback: Bool = true,
}

pub fn Outcome.faults(self) -> Set<Text> { @faults_during.union(@world.faults()) }

// The step may still turn out to be the last retire, which only the rest of the plan can show.
pub fn Outcome.goes_well(self) -> Bool {
  not @is_refused and @undo_mistake is none and @faults().is_empty()
}

// Returns what would come of taking this step next.
pub fn judge(step: Step, earlier: [Outcome]) -> Outcome {
  before = earlier[earlier.size - 1].world
  next = before.after(step.action)
  world = next else before
  taken: List<(Int, Step)> = if next is none { [] } else { [(earlier.size, step)] }
  way = way_back(steps_taken(earlier) + taken)
  Outcome {
    step,
    is_refused: next is none,
    undo_mistake: next?.mistake_in(step.undo else []),
    faults_during: before.faults_during(step.action),
    world,
    moves_back: way else [],
    permits_rollback: way is some(moves) and leads_back(moves, world, earlier[0].world),
  }
}

// Returns the number of the retire after which no version is ever live again.
pub fn last_retire(outcomes: [Outcome]) -> Int? {
  for number, outcome in outcomes {
    if outcome.step?.action is some(:set_live(_, false))
        and not outcome.is_refused
        and outcomes[number..].all(later => later.world.live.is_empty()) {
      return number
    }
  }

  none
}

pub fn is_safe(outcomes: [Outcome]) -> Bool {
  outcomes.all(outcome => outcome.goes_well()) and last_retire(outcomes) is none
}

// Returns the steps that weren't refused, with their numbers.
fn steps_taken(outcomes: [Outcome]) -> List<(Int, Step)> {
  var taken = List<(Int, Step)>()
  for number, outcome in outcomes {
    if outcome.step is some(step) and not outcome.is_refused { taken.push((number, step)) }
  }

  taken
}

// Returns the usual reversal, or none if the action drops data.
pub fn opposite(action: Action) -> List<Action>? {
  match action {
    :set_live(version, flag) => [:set_live(version, not flag)]
    :replace(outgoing, incoming) => [:replace(incoming, outgoing)]
    :create(t, _) => [:drop(t)]
    :rename(t, new_name) => [:rename(new_name, t)]
    :alter(t, :add(column)) => [:alter(t, :drop(column.name))]
    :alter(t, :rename(name, new_name)) => [:alter(t, :rename(new_name, name))]
    :alter(t, :set_required(name, flag)) => [:alter(t, :set_required(name, not flag))]
    :alter(t, :set_default(name, flag)) => [:alter(t, :set_default(name, not flag))]
    :alter(t, :set_trigger(trigger, flag)) => [:alter(t, :set_trigger(trigger, not flag))]
    :alter(_, :fill(_) | :fill_from(_, _)) => []
    :drop(_) | :alter(_, :drop(_)) => none
  }
}

// Returns the actions that undo the steps, with each one's step number, or none if a step drops
// data.
fn way_back(taken: [(Int, Step)]) -> List<(Int, Action)>? {
  var moves = List<(Int, Action)>()
  for (number, step) in reverse taken {
    actions = step.undo else opposite(step.action) else return none
    moves += actions.map(action => (number, action))
  }

  moves
}

fn leads_back(moves: [(Int, Action)], reached: World, start: World) -> Bool {
  var world = copy reached
  for (_, action) in moves {
    if not world.faults_during(action).is_empty() { return false }
    world = world.after(action) else return false
    if not world.faults().is_empty() { return false }
  }

  world.faults().is_empty() and world.is_back_at(start)
}
