// Lemmas for the claims in tables.stet.
part of tables

spec fn is_footprint(found: Footprint, query: Query, columns: Map<Text, Column>) -> Bool {
  every origin: Int {
    written = any name, column in columns { column.origin == origin and sets(query, name) }
    given_values = any name, column in columns {
      column.origin == origin and sets(query, name) and not sets_as_nullable(query, name)
    }

    defaulted = query.verb == :insert and any _, column in columns {
      column.origin == origin and column.has_default and is_oldest(column, columns)
    }

    found.written.has(origin) == written
      and found.given_values.has(origin) == given_values
      and found.defaulted.has(origin) == defaulted
  }
}

// Of two copies that a query treats differently as to nulls, it leaves at least one stale.
proof fn disagreement_is_stale(query: Query, owner: Table) {
  claim every name, column in owner.columns {
    every other_name, other in owner.columns {
      if column.origin == other.origin
          and not column.is_required
          and tries_to_store_null(query, name, owner)
          and not tries_to_store_null(query, other_name, owner) {
        leaves_stale(query, name, column, owner) or leaves_stale(query, other_name, other, owner)
      }
    }
  }

  prove every name, column in owner.columns {
    owner.columns.get(supplier(query, name, owner.columns, owner.triggers)) is some(source)
      and source.origin == column.origin
  } by {
    supplier_is_a_copy(query, name, owner)
  }

  prove every _, column in owner.columns { has_oldest_copy(owner.columns, column.origin) } by {
    oldest_exists(owner.columns, column)
  }
}

spec fn has_oldest_copy(columns: Map<Text, Column>, origin: Int) -> Bool {
  any _, column in columns { column.origin == origin and is_oldest(column, columns) }
}

proof fn oldest_exists(columns: Map<Text, Column>, known: Column) {
  require every _, column in columns { column.origin <= column.id }
  require any _, column in columns { column == known }
  decreases known.id - known.origin
  claim has_oldest_copy(columns, known.origin)

  prove every _, older in columns {
    if older.origin == known.origin and older.id < known.id {
      has_oldest_copy(columns, known.origin)
    }
  } by {
    oldest_exists(columns, older)
  }
}

proof fn supplier_is_a_copy(query: Query, name: Text, owner: Table) {
  claim supplier(query, name, owner.columns, owner.triggers) == name
    or are_copies(owner, name, supplier(query, name, owner.columns, owner.triggers))

  trail_has_only_copies(owner, name, owner.triggers.size)
}

proof fn trail_has_only_copies(owner: Table, name: Text, hops: Int) {
  claim every source in trail_within(owner.triggers, name, hops) {
    source == name or are_copies(owner, name, source)
  }

  if hops > 0 { trail_has_only_copies(owner, name, hops - 1) }
}

// Each column that a trail goes on from has a trigger of its own, so the trail can't outnumber
// them.
proof fn trail_is_short(triggers: Map<Text, Text>, name: Text, hops: Int) {
  require trail_within(triggers, name, hops).last() is some(last) and triggers.has(last)
  claim trail_within(triggers, name, hops).size <= triggers.size

  trail_is_distinct(triggers, name, hops)
  pigeonhole(trail_within(triggers, name, hops), column => column, triggers.keys())
}

proof fn trail_is_distinct(triggers: Map<Text, Text>, name: Text, hops: Int) {
  spec found = trail_within(triggers, name, hops)
  claim found.all_distinct(column => column)
  claim every at in 0..found.size - 1 { triggers.has(found[at]) }

  if hops > 0 { trail_is_distinct(triggers, name, hops - 1) }
}

proof fn trail_stays_ended(triggers: Map<Text, Text>, name: Text, hops: Int, more_hops: Int) {
  require 0 <= hops <= more_hops
  require trail_within(triggers, name, hops + 1) == trail_within(triggers, name, hops)
  claim trail_within(triggers, name, more_hops) == trail_within(triggers, name, hops)

  if more_hops > hops { trail_stays_ended(triggers, name, hops, more_hops - 1) }
}

// Where a query's nulls go doesn't depend on which columns are required.
pub proof fn requirements_dont_matter(query: Query, name: Text, was: Table, now: Table) {
  require differ_only_in_requirements(was, now)
  claim tries_to_store_null(query, name, was) == tries_to_store_null(query, name, now)

  prove every source: Text {
    fires(query, source, was.columns) == fires(query, source, now.columns)
  }
}

pub spec fn differ_only_in_requirements(was: Table, now: Table) -> Bool {
  identical(was.triggers, now.triggers)
    and (every name: Text { was.columns.has(name) == now.columns.has(name) })
    and every name, column in was.columns {
      other = now.columns[name]
      other.id == column.id
        and other.origin == column.origin
        and other.has_default == column.has_default
    }
}
