// What a table's declaration means, at the start or in `create table`, and a starting trigger's. As
// in definitions.stet, none of this runs, and none of it calls the code that it judges.
import ./effects { alters_triggers, are_copies }
import ./syntax { ColumnDeclaration, TriggerDeclaration }
import ./tables { Table }

// The column has this id and the declared attributes. It holds its source's data, or else new data.
pub spec fn is_as_declared(owner: Table, declared: ColumnDeclaration, id: Int) -> Bool {
  owner.columns.get(declared.name) is some(column)
    and column.id == id
    and column.is_required == declared.is_required
    and column.has_default == declared.has_default
    and match declared.copy_of {
      some(source) => are_copies(owner, declared.name, source)
      none => column.origin == id
    }
}

pub spec fn declares(columns: [ColumnDeclaration], name: Text) -> Bool {
  any declared in columns { declared.name == name }
}

// No name comes twice, and each copy comes after its source.
pub spec fn can_declare(columns: [ColumnDeclaration]) -> Bool {
  every at, declared in columns {
    not declares(columns[..at], declared.name)
      and if declared.copy_of is some(source) { declares(columns[..at], source) }
  }
}

// What a synced copy names is the original, or is synced itself, and so on back to the original.
pub spec fn is_synced_throughout(columns: [ColumnDeclaration]) -> Bool {
  every declared in columns {
    every source in columns {
      if declared.is_synced and declared.copy_of == source.name {
        source.copy_of is none or source.is_synced
      }
    }
  }
}

pub spec fn has_exactly_these_columns(made: Table, columns: [ColumnDeclaration]) -> Bool {
  (every name: Text { made.columns.has(name) == declares(columns, name) })
    and every at, declared in columns { is_as_declared(made, declared, at) }
}

// A table that the plan finds is as complete as `required`, `filled` and `synced` say, and no more.
pub spec fn is_as_complete_as_declared(made: Table, columns: [ColumnDeclaration]) -> Bool {
  has_exactly_these_columns(made, columns) and every declared in columns {
    made.nulls.has(declared.name) == not (declared.is_required or declared.is_filled)
      and made.stale.has(declared.name) == (declared.copy_of is not none and not declared.is_synced)
  }
}

// The column had no trigger, and now has this one. Nothing else is different.
pub spec fn adds_trigger(
  was: Map<Text, Table>,
  declared: TriggerDeclaration,
  now: Map<Text, Table>,
) -> Bool {
  was.get(declared.table_name) is some(before)
    and now.get(declared.table_name) is some(after)
    and not before.triggers.has(declared.column)
    and alters_triggers(before, :create_trigger(declared.column, declared.source), after)
    and identical(after.columns, before.columns)
    and identical(after.nulls, before.nulls)
    and identical(after.stale, before.stale)
    and every other: Text {
      other == declared.table_name or identical(now.get(other), was.get(other))
    }
}

pub spec fn is_created(made: Table, columns: [ColumnDeclaration]) -> Bool {
  has_exactly_these_columns(made, columns)
    and made.nulls.is_empty()
    and made.stale.is_empty()
    and made.triggers.is_empty()
}
