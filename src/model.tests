// A slow model that shares nothing with the checker. It has one table, t, with real rows, and runs
// the live queries until it has every row that they could make. Then it looks at the rows.

pub type Verb = select | insert | update | delete

// A column that a query reads or writes, and whether it's marked with `?`.
pub data Use { column: Text, is_nullable: Bool }
pub data Query { verb: Verb, reads: List<Use>, writes: List<Use> }

pub type Action =
  | set_live(version: Int, Bool)
  | add(column: Text, copy_of: Text?, has_default: Bool)
  | drop(column: Text)
  | rename(column: Text, new_name: Text)
  | set_required(column: Text, Bool)
  | set_default(column: Text, Bool)
  | fill(column: Text)
  | fill_from(column: Text, source: Text)

// `latest` is what a reader ought to find: the last value written to any copy of this data.
data Cell { value: Int?, latest: Int? }
data Column { name: Text, serial: Int, fact: Int, is_required: Bool, has_default: Bool }
type Row = List<Cell>

const default_value = 3
const backfill_value = 4
const not_copied = 5  // A new copy is never right by luck.

pub type World {
  versions: List<List<Query>>,
  live: Set<Int> = Set(),
  columns: List<Column> = [],
  rows: Set<Row>,
  columns_made: Int = 0,
}

pub fn World.new(versions: [List<Query>]) -> World { World { versions, rows: Set.of([Row()]) } }

// Returns none if the action can't be taken.
pub fn World.after(self, action: Action) -> World? {
  var next = copy self
  match action {
    :set_live(version, is_live) => {
      if @live.has(version) == is_live { return none }
      if is_live { next.live.add(version) } else { next.live.swap_remove(version) }
    }
    :add(name, copy_of, has_default) => {
      if @find(name) is not none { return none }
      serial = @columns_made
      fact = if copy_of is some(source) { @columns[try @find(source)].fact } else { serial }
      next.columns_made += 1
      next.columns.push(Column { name, serial, fact, is_required: false, has_default })
      value: Int? = if has_default { default_value } else { none }
      next.rows = @changed_rows(row => row.push(Cell {
        value,
        latest: if copy_of is none { value } else { not_copied },
      }))
    }
    :drop(name) => {
      at = try @find(name)
      others = @group(at).filter(other => other != at)
      if not @is_stale(at) and others.size > 0 and others.all(other => @is_stale(other)) {
        return none
      }

      _ = next.columns.remove(at)
      next.rows = @changed_rows(row => { _ = row.remove(at) })
    }
    :rename(name, new_name) => {
      if @find(new_name) is not none { return none }
      next.columns[try @find(name)].name = new_name
    }
    :set_required(name, is_required) => {
      at = try @find(name)
      if @columns[at].is_required == is_required { return none }
      if is_required and (@has_null(at) or @is_stale(at)) { return none }
      next.columns[at].is_required = is_required
    }
    :set_default(name, has_default) => {
      at = try @find(name)
      if @columns[at].has_default == has_default { return none }
      next.columns[at].has_default = has_default
    }
    :fill(name) => {
      at = try @find(name)
      if @is_stale(at) { return none }
      next.rows = @changed_rows(row => if row[at].value is none {
        row = @written(row, [name], backfill_value)
      })
    }
    :fill_from(name, source) => {
      (at, from) = (try @find(name), try @find(source))
      if at == from or not @group(at).has(from) or @is_stale(from) { return none }
      next.rows = @changed_rows(row => row[at] = row[from])
      if next.rows.any(row => @violates(row)) { return none }
    }
  }

  next.run_queries()
  next
}

// Says of each live query how it fails, or gets a wrong answer, in the words of the report.
pub fn World.faults(self) -> Set<Text> {
  var found = Set<Text>()
  for version in @live {
    for number, query in @versions[version] {
      found.extend(@faults_of(query).map(fault => "v{version}/q{number} {fault}"))
    }
  }

  found
}

fn World.faults_of(self, query: Query) -> List<Text> {
  var found = @missing(query).map(name => "uses t.{name}, which doesn't exist")
  made = @rows_made_by(query)
  for at, column in @columns {
    if column.is_required and made.any(row => row[at].value is none) {
      found.push("may leave t.{column.name} null, but it's required")
    }
  }

  for read in query.reads {
    at = @find(read.column) else continue
    if @is_stale(at) {
      found.push("reads t.{read.column}, which may be stale")
    } else if @has_null(at) and not read.is_nullable {
      found.push("needs a value in t.{read.column}, which may have nulls")
    }
  }

  found
}

fn World.missing(self, query: Query) -> List<Text> {
  (query.reads + query.writes).map(use => use.column).filter(name => @find(name) is none)
}

pub fn World.live_versions(self) -> List<Text> {
  @live.keys().sorted().map(version => "v{version}")
}

// The name is qualified by the table's. The serial number follows a column through renames.
pub data ColumnState {
  name: Text,
  serial: Int,
  has_null: Bool,
  is_stale: Bool,
  is_required: Bool,
  has_default: Bool,
}

pub fn World.column_states(self) -> List<ColumnState> {
  @positions().map(at => ColumnState {
    name: "t.{@columns[at].name}",
    serial: @columns[at].serial,
    has_null: @has_null(at),
    is_stale: @is_stale(at),
    is_required: @columns[at].is_required,
    has_default: @columns[at].has_default,
  })
}

pub fn World.is_back_at(self, start: World) -> Bool {
  for was, column in start.columns {
    at = @find(column.name) else return false
    if @columns[at].fact != column.fact or (@is_stale(at) and not start.is_stale(was)) {
      return false
    }
  }

  @live == start.live
}

fn World.run_queries(edit self) {
  loop {
    before = @rows.size
    for version in @live.keys() {
      for query in copy @versions[version] {
        made = @rows_made_by(query)
        if @missing(query).is_empty() and not made.any(row => @violates(row)) { @rows.extend(made) }
      }
    }

    if @rows.size == before { return }
  }
}

// Returns the rows that the query may try to store. Any row may also escape a `where`, so a delete
// takes none away.
fn World.rows_made_by(self, query: Query) -> List<Row> {
  targets: List<Row> = match query.verb {
    :select | :delete => []
    :insert => [@default_row()]
    :update => @rows.keys()
  }

  names = query.writes.map(write => write.column)
  var made = List<Row>()
  for row in targets {
    for value in [1, 2] {
      changed = @written(row, names, value)
      made.push(changed)
      for write in query.writes {
        if write.is_nullable and @find(write.column) is some(at) {
          var with_null = copy changed
          with_null[at] = Cell { value: none, latest: none }
          made.push(with_null)
        }
      }
    }
  }

  made
}

fn World.default_row(self) -> Row {
  values: List<Int?> =
    @columns.map(column => if column.has_default { some(default_value) } else { none })
  List.filled_by(values.size, at => Cell { value: values[at], latest: values[@group(at)[0]] })
}

fn World.written(self, row: Row, names: [Text], value: Int) -> Row {
  var changed = copy row
  for at, column in @columns {
    if not names.has(column.name) { continue }
    changed[at].value = value
    for other in @group(at) { changed[other].latest = value }
  }

  changed
}

fn World.changed_rows(self, change: fn(edit Row)) -> Set<Row> {
  var rows = @rows.keys()
  for edit row in rows { change(edit row) }
  Set.of(rows)
}

fn World.violates(self, row: Row) -> Bool {
  @positions().any(at => @columns[at].is_required and row[at].value is none)
}

fn World.positions(self) -> List<Int> { List.filled_by(@columns.size, at => at) }
fn World.find(self, name: Str) -> Int? { @columns.find_where(column => column.name == name) }

fn World.group(self, at: Int) -> List<Int> {
  @positions().filter(other => @columns[other].fact == @columns[at].fact)
}

fn World.has_null(self, at: Int) -> Bool { @rows.any(row => row[at].value is none) }
fn World.is_stale(self, at: Int) -> Bool { @rows.any(row => row[at].value != row[at].latest) }
