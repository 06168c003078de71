// What's known about one table: which columns exist, which may have nulls, and which may be stale.
// This file has what a step does to that, and table_writes.stet has what a query does.
part table_writes, proofs/tables

import ./declared_tables { can_declare, is_as_complete_as_declared, is_created }
import ./definitions {
  accounts_for, fills_too, fires, is_oldest, leaves_stale, omits, overwrites, reaches, remembers,
  sets, sets_a_copy, sets_as_nullable, strands_data, supplier, trail, trail_within,
  tries_to_store_null,
}
import ./effects { are_copies, can_alter, can_alter_but_for_data, is_altered }
import ./marks { Cause, Marks, mark_all, move_cause, set_cause, unmark_all }
import ./syntax { Alteration, ColumnDeclaration, Query }

// Ids count up as columns are added, and survive a rename. `origin` is the id of the column that
// first held this data, so columns that share one are copies of each other.
pub data Column { id: Int, origin: Int, is_required: Bool, has_default: Bool }

pub type Refusal =
  | no_column(column: Text)
  | name_taken(column: Text)
  | already_so
  | required_too_soon(column: Text)
  | has_nulls(column: Text, Cause)
  | is_stale(column: Text, Cause)
  | not_a_copy(column: Text, source: Text)
  | needs_source(column: Text)
  | no_current_copy(column: Text)
  | has_trigger(column: Text)
  | no_trigger
  | used_by_trigger(column: Text)

// Says whether the rows are what's in the way.
pub fn Refusal.is_due_to_data(self) -> Bool {
  match self {
    :has_nulls(_, _) | :is_stale(_, _) | :needs_source(_) | :no_current_copy(_) => true
    :no_column(_) | :name_taken(_) | :already_so | :not_a_copy(_, _) => false
    :has_trigger(_) | :no_trigger | :used_by_trigger(_) => false
    :required_too_soon(_) => false  // It depends on the new column's attributes alone.
  }
}

pub type Table {
  pub readonly id: Int,  // It tells a table from a later one that has the same name.
  pub readonly columns: Map<Text, Column> = Map(),
  pub readonly nulls: Marks = Map(),
  pub readonly stale: Marks = Map(),
  pub readonly triggers: Map<Text, Text> = Map(),  // For each column that has one, its source.
  pub readonly next_column_id: Int = 0,
}
  claim every name, column in @columns {
    if column.is_required { not @nulls.has(name) }
  }
  claim every name, _ in @nulls { @columns.has(name) }
  claim every name, _ in @stale { @columns.has(name) }

  // A trigger joins two copies of the same data, and neither is taken from under it.
  claim every name, source in @triggers {
    name != source
      and @columns.get(name) is some(column)
      and @columns.get(source) is some(other)
      and column.origin == other.origin
  }

  // Each id is given out once.
  claim every _, column in @columns { column.origin <= column.id < @next_column_id }
  claim every name, column in @columns {
    every other_name, other in @columns { name == other_name or column.id != other.id }
  }

  // Nothing that's done to a table takes a column away and leaves only stale copies of it.
  claim every method { not strands_data(old self, self) }

// A table that has rows already, which are only as good as its declaration says.
pub fn Table.existing(id: Int, columns: [ColumnDeclaration]) -> Table {
  claim succeeds == can_declare(columns)
  claim if succeeds {
    result.id == id and is_as_complete_as_declared(result, columns) and result.triggers.is_empty()
  }

  var made = Table { id }
  for at, column in columns {
    invariant made.id == id and made.next_column_id == at
    invariant can_declare(columns[..at])
      and is_as_complete_as_declared(made, columns[..at])
      and made.triggers.is_empty()

    made.declare(
      column,
      nulls: if column.is_required or column.is_filled { none } else { :from_the_start },
      stale: if column.copy_of is none or column.is_synced { none } else { :from_the_start },
    )
  }

  made
}

// A table without rows, so every column starts complete.
pub fn Table.empty(id: Int, columns: [ColumnDeclaration]) -> Table {
  claim succeeds == can_declare(columns)
  claim if succeeds { result.id == id and is_created(result, columns) }

  var made = Table { id }
  for at, column in columns {
    invariant made.id == id and made.next_column_id == at
    invariant can_declare(columns[..at]) and is_created(made, columns[..at])

    made.declare(column, nulls: none, stale: none)
  }

  made
}

// Every row has a value in the column, and it's the latest one.
pub spec fn Table.is_complete(self, name: Text) -> Bool {
  @columns.has(name) and not @nulls.has(name) and not @stale.has(name)
}

pub spec fn Table.requires(self, name: Text) -> Bool {
  @columns.get(name) is some(column) and column.is_required
}

pub fn Table.alter(edit self, alteration: Alteration) {
  claim succeeds == can_alter(old self, alteration)
  claim if succeeds { is_altered(old self, alteration, self) }
  claim if fails { identical(self, old self) }
  claim if fails reason {
    reason.is_due_to_data() == can_alter_but_for_data(old self, alteration)
  }

  claim if succeeds {
    every name, _ in old @columns { remembers(old self, self, name, alteration) }
  }

  // A copy never counts as current while it lacks values that the alteration gave to the data.
  claim if succeeds and alteration is :add(added) and added.copy_of is not none {
    @stale.has(added.name)
  }

  claim if succeeds and alteration is :backfill(filled) and (old @nulls).has(filled) {
    every name: Text {
      if are_copies(self, filled, name) and not reaches(self, filled, name) { @stale.has(name) }
    }
  }

  // Creating a trigger mends no old row.
  claim if alteration is :create_trigger(_, _) {
    identical(@columns, old @columns)
      and identical(@nulls, old @nulls)
      and identical(@stale, old @stale)
  }

  // An optional column can be made required exactly when it's complete.
  claim if alteration is :make_required(name) {
    succeeds == ((old self).is_complete(name) and not (old self).requires(name))
  }

  // Nor is there another way to get an incomplete required column.
  claim every name: Text {
    if @requires(name) and not (old self).requires(name) {
      if alteration is :rename(was, _) { (old self).requires(was) } else { @is_complete(name) }
    }
  }

  // An incomplete column stays so until it's backfilled, even under a new name.
  claim every name: Text {
    if @is_complete(name) and not (old self).is_complete(name) {
      match alteration {
        :backfill(column) =>
          (column == name or fills_too(old self, column, name)) and not (old @stale).has(name)
        :backfill_from(column, source) =>
          overwrites(old self, column, source, name) and (old self).is_complete(source)
        :rename(was, new_name) => new_name == name and (old self).is_complete(was)
        :add(added) => added.name == name and added.has_default and added.copy_of is none
        else => false
      }
    }
  }

  match alteration {
    :add(column) => @add(column)
    :drop(name) => @drop_column(name)
    :rename(name, new_name) => @rename(name, new_name)
    :make_required(name) => @set_required(name, true)
    :relax(name) => @set_required(name, false)
    :set_default(name) => @set_default(name, true)
    :drop_default(name) => @set_default(name, false)
    :backfill(name) => @fill_nulls(name)
    :backfill_from(name, source) => @copy_from(name, source)
    :create_trigger(name, source) => @create_trigger(name, source)
    :drop_trigger(name, source) => @drop_trigger(name, source)
  }
}

fn Table.declare(edit self, declared: ColumnDeclaration, nulls: Cause?, stale: Cause?) {
  require nulls is none or not declared.is_required

  if @columns.has(declared.name) { fail Refusal.name_taken(declared.name) }
  id = @next_column_id
  origin = if declared.copy_of is some(source) { @column(source).origin } else { id }
  @next_column_id += 1
  @columns[declared.name] = Column {
    id,
    origin,
    is_required: declared.is_required,
    has_default: declared.has_default,
  }

  set_cause(edit @nulls, declared.name, nulls)
  set_cause(edit @stale, declared.name, stale)
}

// A default fills the old rows, but not with what a copy should hold.
fn Table.add(edit self, declared: ColumnDeclaration) {
  nulls: Cause? = if declared.has_default { none } else { :never_backfilled }
  stale: Cause? = if declared.copy_of is none { none } else { :never_backfilled }
  if declared.is_required and (nulls is not none or stale is not none) {
    fail Refusal.required_too_soon(declared.name)
  }

  @declare(declared, nulls, stale)
}

// Even a stale column may have the only good value of some row, unless a copy is current.
fn Table.drop_column(edit self, name: Str) {
  claim succeeds == can_alter(old self, :drop(name))

  copies = @copies_of(@column(name))
  @check_unused(name)
  if not copies.is_empty() and copies.all(other => @stale.has(other)) {
    fail Refusal.no_current_copy(name)
  }

  @columns.swap_remove(name)
  @nulls.swap_remove(name)
  @stale.swap_remove(name)
}

fn Table.rename(edit self, name: Str, new_name: Str) {
  column = @column(name)
  @check_unused(name)
  if @columns.has(new_name) { fail Refusal.name_taken(new_name) }
  @columns.swap_remove(name)
  @columns[new_name] = column
  move_cause(edit @nulls, name, new_name)
  move_cause(edit @stale, name, new_name)
}

fn Table.set_required(edit self, name: Str, is_required: Bool) {
  if @column(name).is_required == is_required { fail Refusal.already_so }
  if is_required {
    if @nulls.get(name) is some(cause) { fail Refusal.has_nulls(name, cause) }
    if @stale.get(name) is some(cause) { fail Refusal.is_stale(name, cause) }
  }

  @columns[name].is_required = is_required
}

// This changes what later inserts get, and none of the rows that are there.
fn Table.set_default(edit self, name: Str, has_default: Bool) {
  if @column(name).has_default == has_default { fail Refusal.already_so }
  @columns[name].has_default = has_default
}

// Gives a value to each row that has none. Only triggers give its copies those values, and a copy
// that was current had its nulls in the same rows.
fn Table.fill_nulls(edit self, name: Str) {
  column = @column(name)
  if @stale.has(name) { fail Refusal.needs_source(name) }
  if @nulls.swap_remove(name) is none { return }
  reached = @reached_from(name)
  unmark_all(edit @nulls, reached.filter(other => not @stale.has(other)))
  mark_all(
    edit @stale,
    @copies_of(column).filter(other => not reached.has(other)),
    :filled_alone(name),
  )
}

// Overwrites the column in every row, and the copies that triggers reach from it, so they end up
// exactly as good as the source.
fn Table.copy_from(edit self, name: Str, source: Str) {
  claim succeeds == can_alter(old self, :backfill_from(name, source))

  @check_copies(name, source)
  if @stale.get(source) is some(cause) { fail Refusal.is_stale(source, cause) }
  var written = @reached_from(name).filter(other => other != source)
  written.push(name)
  if written.any(other => @columns[other].is_required) and @nulls.get(source) is some(cause) {
    fail Refusal.has_nulls(source, cause)
  }

  unmark_all(edit @stale, written)
  unmark_all(edit @nulls, written)
  if @nulls.has(source) { mark_all(edit @nulls, written, :nulls_in_source(source)) }
}

// This changes what later writes do, and none of the rows that are there.
fn Table.create_trigger(edit self, name: Str, source: Str) {
  @check_copies(name, source)
  if @triggers.has(name) { fail Refusal.has_trigger(name) }
  @triggers[name] = source
}

fn Table.drop_trigger(edit self, name: Str, source: Str) {
  _ = @column(name)
  _ = @column(source)
  if @triggers.get(name) != source { fail Refusal.no_trigger }
  @triggers.swap_remove(name)
}

// Returns the column, then its trigger's source, then that one's, until they end or come around.
fn Table.trail(self, name: Str) -> List<Str> {
  claim result == trail(@triggers, name)

  // It follows nothing but triggers, and stops short of none, however long the chain.
  claim result.first() == name
  claim every at in 1..result.size { @triggers.get(result[at - 1]) == result[at] }
  claim if @triggers.get(result[result.size - 1]) is some(source) { result.has(source) }

  var found: List<Str> = [name]
  while @triggers.get(found[found.size - 1]) is some(source) and not found.has(source) {
    invariant found == trail_within(@triggers, name, found.size - 1)

    proof trail_is_short(@triggers, name, found.size - 1)
    found.push(source)
  }

  proof trail_stays_ended(@triggers, name, found.size - 1, @triggers.size)
  found
}

// Returns the other columns that triggers carry a write to this one on to.
fn Table.reached_from(self, source: Str) -> List<Text> {
  claim every name: Text { result.has(name) == reaches(self, source, name) }

  @triggers.keys().filter(name => name != source and @trail(name).has(source))
}

// Returns the other columns that hold the same data as this one.
pub fn Table.copies_of(self, column: Column) -> List<Text> {
  claim every name: Text {
    result.has(name)
      == (@columns.get(name) is some(other)
        and other.origin == column.origin
        and other.id != column.id)
  }

  @columns.filter((_, other) => other.origin == column.origin and other.id != column.id).keys()
}

fn Table.column(self, name: Str) -> Column { @columns.get(name) else fail Refusal.no_column(name) }

// Triggers go by their columns' names, so a column can't lose its name while one uses it.
fn Table.check_unused(self, name: Str) {
  if @triggers.any((target, source) => target == name or source == name) {
    fail Refusal.used_by_trigger(name)
  }
}

fn Table.check_copies(self, name: Str, source: Str) {
  if @column(name).origin != @column(source).origin or source == name {
    fail Refusal.not_a_copy(name, source)
  }
}
