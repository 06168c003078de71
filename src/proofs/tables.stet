// Lemmas for the claims in tables.stet.
part of tables

// Of two copies that a query treats differently as to nulls, it leaves at least one stale.
proof fn disagreement_is_stale(query: Query, owner: Table) {
  claim every name, column in owner.columns {
    every other_name, other in owner.columns {
      if column.origin == other.origin
          and not column.is_required
          and leaves_null(query, name, owner)
          and not leaves_null(query, other_name, owner) {
        leaves_stale(query, name, column, owner) or leaves_stale(query, other_name, other, owner)
      }
    }
  }

  prove every _, column in owner.columns { has_oldest_copy(owner.columns, column.origin) } by {
    oldest_exists(owner.columns, column)
  }
}

spec fn has_oldest_copy(columns: Map<Text, Column>, origin: Int) -> Bool {
  any _, column in columns { column.origin == origin and is_oldest(column, columns) }
}

proof fn oldest_exists(columns: Map<Text, Column>, known: Column) {
  require every _, column in columns { column.origin <= column.id }
  require any _, column in columns { column == known }
  decreases known.id - known.origin
  claim has_oldest_copy(columns, known.origin)

  prove every _, older in columns {
    if older.origin == known.origin and older.id < known.id {
      has_oldest_copy(columns, known.origin)
    }
  } by {
    oldest_exists(columns, older)
  }
}
