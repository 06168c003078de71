// Which steps are allowed, and exactly what each one does. As in definitions.stet, none of this
// runs, and none of it calls the code that it judges.
import ./database { Database }
import ./declared_tables { can_declare, is_as_declared, is_created }
import ./definitions { fills_too, overwrites, reaches }
import ./exposure { is_exposed }
import ./syntax { Action, Alteration }
import ./tables { Column, Table }
import ./versions { Versions }

// All that a verdict can depend on about one column.
pub spec data Facts { column: Column, has_nulls: Bool, is_stale: Bool }

pub spec fn facts_of(owner: Table, name: Text) -> Facts? {
  column = try owner.columns.get(name)
  Facts { column, has_nulls: owner.nulls.has(name), is_stale: owner.stale.has(name) }
}

pub spec fn are_copies(owner: Table, name: Text, other_name: Text) -> Bool {
  name != other_name
    and owner.columns.get(name) is some(column)
    and owner.columns.get(other_name) is some(other)
    and column.origin == other.origin
}

spec fn has_only_stale_copies(owner: Table, name: Text) -> Bool {
  (any other, _ in owner.columns { are_copies(owner, name, other) })
    and every other, _ in owner.columns {
      if are_copies(owner, name, other) { owner.stale.has(other) }
    }
}

spec fn is_used_by_trigger(owner: Table, name: Text) -> Bool {
  any target, source in owner.triggers { target == name or source == name }
}

spec fn overwrites_required(owner: Table, target: Text, source: Text) -> Bool {
  any name, column in owner.columns {
    column.is_required and overwrites(owner, target, source, name)
  }
}

pub spec fn can_alter(was: Table, alteration: Alteration) -> Bool {
  match alteration {
    :add(added) => not was.columns.has(added.name)
      and (if added.copy_of is some(source) { was.columns.has(source) })
      and if added.is_required { added.has_default and added.copy_of is none }
    :drop(name) => was.columns.has(name)
      and not is_used_by_trigger(was, name)
      and not has_only_stale_copies(was, name)
    :rename(name, new_name) =>
      was.columns.has(name) and not is_used_by_trigger(was, name) and not was.columns.has(new_name)
    :make_required(name) => was.is_complete(name) and not was.requires(name)
    :relax(name) => was.requires(name)
    :set_default(name) => was.columns.get(name) is some(column) and not column.has_default
    :drop_default(name) => was.columns.get(name) is some(column) and column.has_default
    :backfill(name) => was.columns.has(name) and not was.stale.has(name)
    :backfill_from(name, source) => are_copies(was, name, source)
      and not was.stale.has(source)
      and not (was.nulls.has(source) and overwrites_required(was, name, source))
    :create_trigger(name, source) => are_copies(was, name, source) and not was.triggers.has(name)
    :drop_trigger(name, source) => was.triggers.get(name) == source
  }
}

// Nothing but nulls or staleness could keep the alteration from being made.
pub spec fn can_alter_but_for_data(was: Table, alteration: Alteration) -> Bool {
  match alteration {
    :drop(name) => was.columns.has(name) and not is_used_by_trigger(was, name)
    :backfill(name) => was.columns.has(name)
    :make_required(name) => was.columns.has(name) and not was.requires(name)
    :backfill_from(name, source) => are_copies(was, name, source)
    else => can_alter(was, alteration)
  }
}

// What the alteration makes of the column that had this name, or that gets it.
spec fn alters_column(was: Table, alteration: Alteration, now: Table, name: Text) -> Bool {
  before = facts_of(was, name)
  after = facts_of(now, name)
  match alteration {
    :add(added) if added.name == name => is_as_declared(now, added, was.next_column_id)
      and now.nulls.has(name) == not added.has_default
      and now.stale.has(name) == (added.copy_of is not none)
    :drop(dropped) | :rename(dropped, _) if dropped == name => after is none
    :rename(renamed, new_name) if new_name == name => after == facts_of(was, renamed)
    else => if before is some(facts) {
      after == facts_after(was, alteration, name, facts)
    } else {
      after is none
    }
  }
}

spec fn facts_after(was: Table, alteration: Alteration, name: Text, facts: Facts) -> Facts {
  column = facts.column
  match alteration {
    :make_required(target) if target == name => Facts {
      ..facts,
      column: Column { ..column, is_required: true },
    }
    :relax(target) if target == name => Facts {
      ..facts,
      column: Column { ..column, is_required: false },
    }
    :set_default(target) if target == name => Facts {
      ..facts,
      column: Column { ..column, has_default: true },
    }
    :drop_default(target) if target == name => Facts {
      ..facts,
      column: Column { ..column, has_default: false },
    }
    :backfill(target) if target == name or fills_too(was, target, name) => Facts {
      ..facts,
      has_nulls: false,
    }
    :backfill(target) if reaches(was, target, name) => facts
    :backfill(target) if are_copies(was, target, name) and was.nulls.has(target) => Facts {
      ..facts,
      is_stale: true,
    }
    :backfill_from(target, source) if overwrites(was, target, source, name) => Facts {
      column,
      has_nulls: was.nulls.has(source),
      is_stale: false,
    }
    else => facts
  }
}

pub spec fn alters_triggers(was: Table, alteration: Alteration, now: Table) -> Bool {
  match alteration {
    :create_trigger(target, source) => every name: Text {
      now.triggers.get(name) == if name == target { some(source) } else { was.triggers.get(name) }
    }
    :drop_trigger(target, _) => every name: Text {
      now.triggers.get(name) == if name == target { none } else { was.triggers.get(name) }
    }
    else => identical(now.triggers, was.triggers)
  }
}

// No id is used again, so a new column is never taken for one that was dropped.
pub spec fn is_altered(was: Table, alteration: Alteration, now: Table) -> Bool {
  now.id == was.id
    and now.next_column_id >= was.next_column_id
    and alters_triggers(was, alteration, now)
    and every name: Text { alters_column(was, alteration, now, name) }
}

// The tables are as the action itself leaves them, before any query has run.
pub spec fn is_changed(
  was: Map<Text, Table>,
  action: Action,
  now: Map<Text, Table>,
  new_id: Int,
) -> Bool {
  every name: Text {
    match action {
      :create_table(declared) if declared.name == name =>
        now.get(name) is some(made) and made.id == new_id and is_created(made, declared.columns)
      :drop_table(gone) | :rename_table(gone, _) if gone == name => not now.has(name)
      :rename_table(renamed, new_name) if new_name == name =>
        identical(now.get(name), was.get(renamed))
      :alter(altered, alteration) if altered == name => was.get(name) is some(before)
        and now.get(name) is some(after)
        and is_altered(before, alteration, after)
      else => identical(now.get(name), was.get(name))
    }
  }
}

pub spec fn is_deployed(was: Versions, action: Action, declared: Versions, now: Versions) -> Bool {
  every name: Text {
    identical(now.get(name), match action {
      :deploy(deployed) | :replace(_, deployed) if deployed == name => declared.get(name)
      :retire(retired) | :replace(retired, _) if retired == name => none
      else => was.get(name)
    })
  }
}

pub spec fn can_take(before: Database, action: Action, declared: Versions) -> Bool {
  match action {
    :deploy(name) => declared.has(name) and not before.live.has(name)
    :retire(name) => before.live.has(name)
    :replace(outgoing, incoming) =>
      before.live.has(outgoing) and declared.has(incoming) and not before.live.has(incoming)
    :create_table(made) => not before.schema.has(made.name) and can_declare(made.columns)
    :drop_table(name) => before.schema.has(name)
    :rename_table(name, new_name) => before.schema.has(name) and not before.schema.has(new_name)
    :alter(name, alteration) =>
      before.schema.get(name) is some(target) and can_alter(target, alteration)
  }
}

pub spec fn can_take_but_for_data(before: Database, action: Action, declared: Versions) -> Bool {
  :alter(name, alteration) = action else return can_take(before, action, declared)
  before.schema.get(name) is some(target) and can_alter_but_for_data(target, alteration)
}

// A whole step: the action has its effect, and then the versions that are live run their queries.
pub spec fn leads_to(
  before: Database,
  action: Action,
  declared: Versions,
  after: Database,
) -> Bool {
  is_deployed(before.live, action, declared, after.live)
    and after.next_table_id >= before.next_table_id
    and any changed: Map<Text, Table> {
      is_changed(before.schema, action, changed, before.next_table_id)
        and is_exposed(changed, after.live, after.schema)
    }
}
