// The terms that the claims are written in. None of this runs, and none of it calls the code that
// it judges.
import ./syntax { Action, Alteration, Query, Write }
import ./tables { Column, Table }
import ./versions { Versions }

pub spec fn sets(query: Query, name: Text) -> Bool { query.writes.has(name) }

// The query itself writes the column with a `?`.
pub spec fn sets_as_nullable(query: Query, name: Text) -> Bool {
  query.writes.get(name) == Write.nullable
}

pub spec fn sets_a_copy(query: Query, column: Column, columns: Map<Text, Column>) -> Bool {
  any name, other in columns { other.origin == column.origin and sets(query, name) }
}

// The column, then its trigger's source, then that one's, and so on, with no column twice.
pub spec fn trail(triggers: Map<Text, Text>, name: Text) -> [Text] {
  trail_within(triggers, name, triggers.size)
}

pub spec fn trail_within(triggers: Map<Text, Text>, name: Text, hops: Int) -> [Text] {
  claim result.size >= 1 and result[0] == name
  claim triggers.has(name) or result == [name]

  if hops <= 0 { return [name] }
  nearer = trail_within(triggers, name, hops - 1)
  if nearer.last() is some(last) and triggers.get(last) is some(source) and not nearer.has(source) {
    nearer + [source]
  } else {
    nearer
  }
}

// Triggers carry a write to `source` on to this other column.
pub spec fn reaches(owner: Table, source: Text, name: Text) -> Bool {
  name != source and trail(owner.triggers, name).has(source)
}

// A backfill of `target` from `source` writes this column, itself or by triggers.
pub spec fn overwrites(owner: Table, target: Text, source: Text, name: Text) -> Bool {
  name == target or (name != source and reaches(owner, target, name))
}

// Filling the nulls of `target` fills this current copy's too.
pub spec fn fills_too(owner: Table, target: Text, name: Text) -> Bool {
  owner.nulls.has(target) and reaches(owner, target, name) and not owner.stale.has(name)
}

// The query names the column. Or it inserts a row and names no copy, and this is the oldest.
pub spec fn fires(query: Query, name: Text, columns: Map<Text, Column>) -> Bool {
  sets(query, name)
    or (query.verb == :insert
      and columns.get(name) is some(column)
      and is_oldest(column, columns)
      and not sets_a_copy(query, column, columns))
}

// The column whose value this one ends up with. That's itself, unless a trigger writes it.
pub spec fn supplier(
  query: Query,
  name: Text,
  columns: Map<Text, Column>,
  triggers: Map<Text, Text>,
) -> Text {
  opaque

  claim result == name or (trail(triggers, name).has(result) and fires(query, result, columns))
  claim triggers.has(name) or result == name

  trail(triggers, name).first_where(source => fires(query, source, columns)) else name
}

// The query inserts a row that has no value for the column.
pub spec fn omits(query: Query, name: Text, owner: Table) -> Bool {
  source = supplier(query, name, owner.columns, owner.triggers)
  query.verb == :insert and not sets(query, source) and not has_default(owner, source)
}

spec fn has_default(owner: Table, name: Text) -> Bool {
  owner.columns.get(name) is some(column) and column.has_default
}

// The query may try to store a null in the column: by a `?`, by leaving it out of an insert, or
// through a trigger. The database may still reject that.
pub spec fn tries_to_store_null(query: Query, name: Text, owner: Table) -> Bool {
  sets_as_nullable(query, supplier(query, name, owner.columns, owner.triggers))
    or omits(query, name, owner)
}

pub spec fn leaves_stale(query: Query, name: Text, column: Column, owner: Table) -> Bool {
  skips(query, name, column, owner) or blanks_alone(query, name, column, owner)
}

// The query may store a null in this copy, on a call that gives another copy a value.
spec fn blanks_alone(query: Query, name: Text, column: Column, owner: Table) -> Bool {
  not column.is_required
    and tries_to_store_null(query, name, owner)
    and any other_name, other in owner.columns {
      other.origin == column.origin
        and sets(query, other_name)
        and not sets_as_nullable(query, other_name)
    }
}

// The query writes another copy of the column's data, and that doesn't get to this one. Or it
// inserts a row without this one, whose default then differs from that of the oldest copy.
spec fn skips(query: Query, name: Text, column: Column, owner: Table) -> Bool {
  source = supplier(query, name, owner.columns, owner.triggers)
  not sets(query, source) and any other_name, other in owner.columns {
    other.origin == column.origin
      and (sets(query, other_name)
        or (query.verb == :insert
          and other.has_default != has_default(owner, source)
          and is_oldest(other, owner.columns)))
  }
}

pub spec fn is_oldest(column: Column, columns: Map<Text, Column>) -> Bool {
  every _, other in columns { other.origin != column.origin or column.id <= other.id }
}

// The table counts no column as filled, or as current, that the query doesn't keep so. The
// database itself keeps a required column filled.
pub spec fn accounts_for(target: Table, query: Query) -> Bool {
  every name, column in target.columns {
    (target.nulls.has(name) or column.is_required or not tries_to_store_null(query, name, target))
      and (target.stale.has(name) or not leaves_stale(query, name, column, target))
  }
}

// The query gives a value to every required column that it has to.
pub spec fn meets_requirements(query: Query, target: Table) -> Bool {
  every name, column in target.columns {
    not (column.is_required and tries_to_store_null(query, name, target))
  }
}

pub spec fn names_exist(query: Query, schema: Map<Text, Table>) -> Bool {
  schema.get(query.table_name) is some(target)
    and (every name, _ in query.writes { target.columns.has(name) })
    and every read in query.reads {
      schema.get(read.name.table_name) is some(source) and source.columns.has(read.name.column)
    }
}

// The database accepts every call of the query.
pub spec fn runs(query: Query, schema: Map<Text, Table>) -> Bool {
  names_exist(query, schema) and meets_requirements(query, schema[query.table_name])
}

// The database accepts at least those calls of the query that write no null.
pub spec fn may_run(query: Query, schema: Map<Text, Table>) -> Bool {
  names_exist(query, schema) and every name, column in schema[query.table_name].columns {
    not (column.is_required and omits(query, name, schema[query.table_name]))
  }
}

// The query reads no stale copy, and no null that it doesn't expect.
pub spec fn reads_good_data(query: Query, schema: Map<Text, Table>) -> Bool {
  every read in query.reads {
    if schema.get(read.name.table_name) is some(source) {
      not source.stale.has(read.name.column)
        and (read.accepts_null or not source.nulls.has(read.name.column))
    }
  }
}

pub spec fn is_valid(query: Query, schema: Map<Text, Table>) -> Bool {
  runs(query, schema) and reads_good_data(query, schema)
}

pub spec fn accounts_for_writers(schema: Map<Text, Table>, live: Versions) -> Bool {
  every _, version in live {
    every query in version.queries {
      if may_run(query, schema) { accounts_for(schema[query.table_name], query) }
    }
  }
}

// The tables, their columns and triggers are the same, and no column has become more complete.
pub spec fn only_spoils(before: Map<Text, Table>, after: Map<Text, Table>) -> Bool {
  every table_name: Text {
    before.has(table_name) == after.has(table_name)
      and if before.get(table_name) is some(was) and after.get(table_name) is some(now) {
        identical(was.columns, now.columns)
          and identical(was.triggers, now.triggers)
          and was.id == now.id
          and was.next_column_id == now.next_column_id
          and (every name, _ in was.nulls { now.nulls.has(name) })
          and every name, _ in was.stale { now.stale.has(name) }
      }
  }
}

pub spec fn table_name_after(action: Action, name: Text) -> Text {
  if action is :rename_table(renamed, new_name) and renamed == name { new_name } else { name }
}

pub spec fn alteration_of(action: Action, table_name: Text) -> Alteration? {
  if action is :alter(altered, alteration) and altered == table_name { alteration } else { none }
}

// What was wrong with the column is still known, unless the alteration mends or drops it.
pub spec fn remembers(was: Table, now: Table, name: Text, alteration: Alteration?) -> Bool {
  match alteration {
    some(:drop(column)) if column == name => not now.columns.has(name)
    some(:backfill(column)) if column == name => not was.stale.has(name)
    some(:backfill(column)) if fills_too(was, column, name) => true
    some(:backfill_from(column, source)) if overwrites(was, column, source, name) =>
      inherits(was, source, now, name)
    some(:rename(column, new_name)) if column == name => inherits(was, name, now, new_name)
    else => inherits(was, name, now, name)
  }
}

pub spec fn inherits(was: Table, source: Text, now: Table, heir: Text) -> Bool {
  (now.nulls.has(heir) or not was.nulls.has(source))
    and (now.stale.has(heir) or not was.stale.has(source))
}

// The column still holds its own data, and not just its name. It's current, if it was before. If
// it's stale, it's the very same column, unless a copy has all that it could hold.
pub spec fn holds_data_of(now: Table, was: Table, name: Text) -> Bool {
  now.id == was.id
    and was.columns.get(name) is some(before)
    and now.columns.get(name) is some(after)
    and after.origin == before.origin
    and if now.stale.has(name) {
      was.stale.has(name) and (after.id == before.id or has_current_copy(now, after))
    }
}

pub spec fn has_current_copy(owner: Table, column: Column) -> Bool {
  any name, other in owner.columns { other.origin == column.origin and not owner.stale.has(name) }
}

// A column is gone, and all that's left of its data is in stale copies.
pub spec fn strands_data(was: Table, now: Table) -> Bool {
  any _, gone in was.columns {
    (every _, left in now.columns { left.id != gone.id })
      and (any _, left in now.columns { left.origin == gone.origin })
      and not has_current_copy(now, gone)
  }
}

pub spec fn restores(end: Map<Text, Table>, start: Map<Text, Table>) -> Bool {
  every table_name, was in start {
    every name, _ in was.columns {
      end.get(table_name) is some(now) and holds_data_of(now, was, name)
    }
  }
}
