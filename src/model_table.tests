// One table of the model, with every row that it could hold by now.

pub data NewColumn {
  name: Text,
  copy_of: Text? = none,
  is_required: Bool = false,
  has_default: Bool = false,
}

pub type Change =
  | add(NewColumn)
  | drop(column: Text)
  | rename(column: Text, new_name: Text)
  | set_required(column: Text, Bool)
  | set_default(column: Text, Bool)
  | fill(column: Text)
  | fill_from(column: Text, source: Text)
  | set_trigger(Trigger, Bool)

pub data Trigger { column: Text, source: Text }

pub data Write { column: Text, is_nullable: Bool }

// `latest` is what a reader ought to find: the last value written to any copy of this data.
pub data Cell { value: Int?, latest: Int? }
pub type Row = List<Cell>

// No two columns of a release have the same serial number. Copies hold the same fact.
pub data Column { name: Text, serial: Int, fact: Int, is_required: Bool, has_default: Bool }
pub data Table { columns: List<Column>, rows: Set<Row>, triggers: List<Trigger> = [] }

const first_value = 1
const second_value = 2
const default_value = 3
const backfill_value = 4
const not_copied = 5  // A new copy is never right by luck.

// A new table gets one good row, since it's taken to have rows from then on.
pub fn Table.created(declared: [NewColumn], first_serial: Int) -> Table? {
  var made = Table { columns: [], rows: Set() }
  for index, column in declared { made = try made.with_column(column, first_serial + index) }
  made.rows.add(made.good_row())
  made
}

// Adds a row that's null in this column, as a starting table may have.
pub fn Table.plant_null(edit self, at: Int) { @plant(at, Cell { value: none, latest: none }) }

pub fn Table.plant_stale(edit self, at: Int) {
  @plant(at, Cell { value: second_value, latest: first_value })
}

// Leaves the table with no null and nothing stale.
pub fn Table.mend(edit self) { @rows = Set.of([@good_row()]) }

fn Table.plant(edit self, at: Int, cell: Cell) {
  var row = @good_row()
  row[at] = cell
  @rows.add(row)
}

fn Table.good_row(self) -> Row {
  @columns.map(_ => Cell { value: first_value, latest: first_value })
}

// Returns none if the change can't be made. `serial` is for the column that it may add.
pub fn Table.after(self, change: Change, serial: Int) -> Table? {
  var next = copy self
  match change {
    :add(column) => {
      next = try @with_column(column, serial)
      if column.is_required and not next.is_complete(@columns.size) { return none }
    }
    :drop(name) => {
      at = try @find(name)
      if @is_used(name) { return none }
      others = @group(at).filter(other => other != at)
      if others.size > 0 and others.all(other => @is_stale(other)) { return none }

      _ = next.columns.remove(at)
      next.rows = @changed_rows(row => { _ = row.remove(at) })
    }
    :rename(name, new_name) => {
      if @is_used(name) or @find(new_name) is not none { return none }
      next.columns[try @find(name)].name = new_name
    }
    :set_required(name, is_required) => {
      at = try @find(name)
      if @columns[at].is_required == is_required { return none }
      if is_required and not @is_complete(at) { return none }
      next.columns[at].is_required = is_required
    }
    :set_default(name, has_default) => {
      at = try @find(name)
      if @columns[at].has_default == has_default { return none }
      next.columns[at].has_default = has_default
    }
    :fill(name) => {
      at = try @find(name)
      if @is_stale(at) { return none }
      if @has_null(at) { next.rows = @filled_rows(at) }
    }
    :fill_from(name, source) => {
      (at, from) = (try @find(name), try @find(source))
      if at == from or not @group(at).has(from) or @is_stale(from) { return none }
      written = @reach(at)
      next.rows = @changed_rows(row => for other in written { row[other] = row[from] })
      if next.rows.any(row => @violates(row)) { return none }
    }
    :set_trigger(trigger, true) => {
      (at, from) = (try @find(trigger.column), try @find(trigger.source))
      if at == from or not @group(at).has(from) { return none }
      if @triggers.any(other => other.column == trigger.column) { return none }
      next.triggers.push(trigger)
    }
    :set_trigger(trigger, false) => _ = next.triggers.remove(try @triggers.find(trigger))
  }

  next
}

fn Table.is_used(self, name: Text) -> Bool {
  @triggers.any(trigger => trigger.column == name or trigger.source == name)
}

// Adds the writes that triggers make, until none is left to fire.
fn Table.fired(self, writes: [Write]) -> List<Write> {
  var all = copy writes
  for trigger in @triggers {
    if writes.first_where(write => write.column == trigger.source) is some(write)
        and not writes.any(other => other.column == trigger.column) {
      all.push(Write { ..write, column: trigger.column })
    }
  }

  if all.size == writes.size { all } else { @fired(all) }
}

// Returns this column, and those that a write to it is carried to.
fn Table.reach(self, at: Int) -> List<Int> {
  writes = @fired([Write { column: @columns[at].name, is_nullable: false }])
  writes.filter_map(write => @find(write.column))
}

// The model makes each column's nulls in rows of their own. Current copies really have theirs in
// the same rows, so all of those are filled. A stale copy that's reached is no better and no worse.
fn Table.filled_rows(self, at: Int) -> Set<Row> {
  stale = @reach(at).filter(other => @is_stale(other))
  current = @reach(at).filter(other => not stale.has(other))
  @changed_rows(row => if current.any(other => row[other].value is none) {
    var filled = @written(row, current.map(other => @columns[other].name), backfill_value)
    for other in stale { filled[other] = row[other] }
    row = filled
  })
}

fn Table.with_column(self, column: NewColumn, serial: Int) -> Table? {
  NewColumn { name, copy_of, is_required, has_default } = column
  if @find(name) is not none { return none }
  fact = if copy_of is some(source) { @columns[try @find(source)].fact } else { serial }
  value: Int? = if has_default { default_value } else { none }
  cell = Cell { value, latest: if copy_of is none { value } else { not_copied } }
  Table {
    columns: @columns + [Column { name, serial, fact, is_required, has_default }],
    rows: @changed_rows(row => row.push(cell)),
    triggers: @triggers,
  }
}

// Returns all that these writes may make of these rows.
pub fn Table.variants(self, rows: [Row], named: [Write]) -> List<Row> {
  writes = @fired(named)
  names = writes.map(write => write.column)
  var made = List<Row>()
  for row in rows {
    for value in [first_value, second_value] {
      changed = @written(row, names, value)
      made.push(changed)
      for write in writes {
        if write.is_nullable and @find(write.column) is some(at) {
          made.push(@with_null(changed, at, writes))
        }
      }
    }
  }

  made
}

// The null is the latest value only if every copy that's written can be given it.
fn Table.with_null(self, row: Row, at: Int, writes: [Write]) -> Row {
  copies = @group(at).map(other => @columns[other].name)
  var changed = copy row
  changed[at].value = none
  if writes.all(write => write.is_nullable or not copies.has(write.column)) {
    changed[at].latest = none
  }

  changed
}

// Returns the row that an insert begins with, before it writes the columns that it names.
pub fn Table.default_row(self, named: [Write]) -> Row {
  var values: List<Int?> =
    @columns.map(column => if column.has_default { some(default_value) } else { none })
  for at in @positions() {
    is_named = @group(at).any(other => named.any(write => write.column == @columns[other].name))
    if at == @group(at)[0] and not is_named {
      for other in @reach(at) { values[other] = values[at] }
    }
  }

  List.filled_by(values.size, at => Cell { value: values[at], latest: values[@group(at)[0]] })
}

fn Table.written(self, row: Row, names: [Text], value: Int) -> Row {
  var changed = copy row
  for at, column in @columns {
    if not names.has(column.name) { continue }
    changed[at].value = value
    for other in @group(at) { changed[other].latest = value }
  }

  changed
}

fn Table.changed_rows(self, change: fn(edit Row)) -> Set<Row> {
  var rows = @rows.keys()
  for edit row in rows { change(edit row) }
  Set.of(rows)
}

pub fn Table.violates(self, row: Row) -> Bool {
  @positions().any(at => @columns[at].is_required and row[at].value is none)
}

fn Table.positions(self) -> List<Int> { List.filled_by(@columns.size, at => at) }
pub fn Table.find(self, name: Str) -> Int? { @columns.find_where(column => column.name == name) }

pub fn Table.group(self, at: Int) -> List<Int> {
  @positions().filter(other => @columns[other].fact == @columns[at].fact)
}

pub fn Table.has_null(self, at: Int) -> Bool { @rows.any(row => row[at].value is none) }
pub fn Table.is_stale(self, at: Int) -> Bool { @rows.any(row => row[at].value != row[at].latest) }
fn Table.is_complete(self, at: Int) -> Bool { not @has_null(at) and not @is_stale(at) }
