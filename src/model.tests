// A slow model that shares nothing with the checker. Its tables have real rows, and it runs the
// live queries until it has every row that they could make. Then it looks at the rows.
import ./model_table { Change, NewColumn, Row, Table, Write }

pub type Verb = select | insert | update | delete
pub data Read { table_name: Text, column: Text, is_nullable: Bool }
pub data Query { verb: Verb, table_name: Text, reads: List<Read> = [], writes: List<Write> = [] }

pub type Action =
  | set_live(version: Int, Bool)
  | replace(outgoing: Int, incoming: Int)
  | create(table_name: Text, List<NewColumn>)
  | drop(table_name: Text)
  | rename(table_name: Text, new_name: Text)
  | alter(table_name: Text, Change)

pub data Step { action: Action, undo: List<Action>? }

// A version's queries, by the numbers in their names.
pub type Version = Map<Int, Query>

pub data StartingColumn { column: NewColumn, is_filled: Bool, is_synced: Bool }

pub type World {
  versions: List<Version>,
  live: Set<Int> = Set(),
  tables: Map<Text, Table> = Map(),
  next_serial: Int = 0,
}

pub fn World.new(versions: [Version]) -> World { World { versions } }

// Adds a table that has a bad row for each thing that its columns don't promise.
pub fn World.adopt(edit self, name: Text, columns: [StartingColumn]) {
  var found = Table.created(columns.map(declared => declared.column), @next_serial) else {
    panic("a starting table has to make sense")
  }

  for at, declared in columns {
    if not declared.column.is_required and not declared.is_filled { found.plant_null(at) }
    if declared.column.copy_of is not none and not declared.is_synced { found.plant_stale(at) }
  }

  @tables[name] = found
  @next_serial += columns.size
}

// Returns none if the action can't be taken.
pub fn World.after(self, action: Action) -> World? {
  var next = copy self
  match action {
    :set_live(version, is_live) => {
      if @live.has(version) == is_live { return none }
      if is_live { next.live.add(version) } else { next.live.swap_remove(version) }
    }
    :replace(outgoing, incoming) => {
      if not @live.has(outgoing) { return none }
      return (try @after(:set_live(incoming, true))).after(:set_live(outgoing, false))
    }
    :create(name, columns) => {
      if @tables.has(name) { return none }
      next.tables[name] = try Table.created(columns, @next_serial)
      next.next_serial += columns.size
    }
    :drop(name) => if next.tables.swap_remove(name) is none { return none }
    :rename(name, new_name) => {
      if @tables.has(new_name) { return none }
      renamed = try next.tables.swap_remove(name)
      next.tables[new_name] = renamed
    }
    :alter(name, change) => {
      next.tables[name] = try (try @tables.get(name)).after(change, @next_serial)
      next.next_serial += 1
    }
  }

  next.run_queries()
  next
}

// Returns the first action that's refused, unless it would have been taken if every row were good.
pub fn World.mistake_in(self, block: [Action]) -> Action? {
  var world = copy self
  for action in block {
    world = world.after(action) else {
      for name in world.tables.keys() { world.tables[name].mend() }
      return if world.after(action) is none { action } else { none }
    }
  }

  none
}

// Says of each live query how it fails, or gets a wrong answer, in the words of the report.
pub fn World.faults(self) -> Set<Text> {
  var found = Set<Text>()
  for version in @live {
    for number, query in @versions[version] {
      all = @missing(query) + @violations(query) + @wrong_answers(query)
      found.extend(all.map(fault => "v{version}/q{number} {fault}"))
    }
  }

  found
}

// Says how queries fail halfway through an action, which only a replace has time for.
pub fn World.faults_during(self, action: Action) -> Set<Text> {
  if action is :replace(outgoing, incoming) and @live.has(outgoing) {
    @after(:set_live(incoming, true))?.faults() else Set()
  } else {
    Set()
  }
}

fn World.missing(self, query: Query) -> List<Text> {
  own = query.table_name
  if not @tables.has(own) { return ["uses the table {own}, which doesn't exist"] }
  named = query.reads.map(read => (read.table_name, read.column))
    + query.writes.map(write => (own, write.column))
  named
    .filter(((table_name, column)) => @tables.get(table_name)?.find(column) is none)
    .map(((table_name, column)) => "uses {table_name}.{column}, which doesn't exist")
}

fn World.violations(self, query: Query) -> List<Text> {
  target = @tables.get(query.table_name) else return []
  made = rows_made_by(query, target)
  var found = List<Text>()
  for at, column in target.columns {
    if column.is_required and made.any(row => row[at].value is none) {
      found.push("may leave {query.table_name}.{column.name} null, but it's required")
    }
  }

  found
}

fn World.wrong_answers(self, query: Query) -> List<Text> {
  var found = List<Text>()
  for read in query.reads {
    source = @tables.get(read.table_name) else continue
    at = source.find(read.column) else continue
    if source.is_stale(at) {
      found.push("reads {read.table_name}.{read.column}, which may be stale")
    } else if source.has_null(at) and not read.is_nullable {
      found.push("needs a value in {read.table_name}.{read.column}, which may have nulls")
    }
  }

  found
}

pub fn World.live_versions(self) -> List<Text> {
  @live.keys().sorted().map(version => "v{version}")
}

// The name is qualified by the table's. The serial number follows a column through renames.
pub data ColumnState {
  name: Text,
  serial: Int,
  has_null: Bool,
  is_stale: Bool,
  is_required: Bool,
  has_default: Bool,
  trigger_source: Text?,
}

pub fn World.column_states(self) -> List<ColumnState> {
  var states = List<ColumnState>()
  for table_name, owner in @tables {
    for at, column in owner.columns {
      states.push(ColumnState {
        name: "{table_name}.{column.name}",
        serial: column.serial,
        has_null: owner.has_null(at),
        is_stale: owner.is_stale(at),
        is_required: column.is_required,
        has_default: column.has_default,
        trigger_source: owner.triggers.first_where(
          trigger => trigger.column == column.name
        )?.source,
      })
    }
  }

  states
}

pub fn World.is_back_at(self, start: World) -> Bool {
  for table_name, then in start.tables {
    now = @tables.get(table_name) else return false
    for was, column in then.columns {
      at = now.find(column.name) else return false
      if now.columns[at].fact != column.fact { return false }
      if not now.is_stale(at) { continue }

      // Where every copy is stale, each may hold values that no other has.
      is_replaced = now.columns[at].serial != column.serial
      if not then.is_stale(was)
          or (is_replaced and now.group(at).all(other => now.is_stale(other))) {
        return false
      }
    }
  }

  @live == start.live
}

fn World.run_queries(edit self) {
  queries = @live.keys().flat_map(version => @versions[version].values())
  runnable = queries.filter(query => @missing(query).is_empty())
  for table_name in @tables.keys() {
    edit target = @tables[table_name]
    loop {
      before = target.rows.size
      for query in runnable {
        if query.table_name != table_name { continue }

        // A constraint rejects one call of a query, and lets the next one through.
        accepted = rows_made_by(query, target).filter(row => not target.violates(row))
        target.rows.extend(accepted)
      }

      if target.rows.size == before { break }
    }
  }
}

// Returns the rows that the query may try to store. Any row may also escape a `where`, so a delete
// takes none away.
fn rows_made_by(query: Query, target: Table) -> List<Row> {
  match query.verb {
    :select | :delete => []
    :insert => target.variants([target.default_row(query.writes)], query.writes)
    :update => target.variants(target.rows.keys(), query.writes)
  }
}
