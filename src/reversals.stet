// Which moves a rollback is meant to take. None of this runs, and none of it calls the code that it
// judges.
import ./database { Database }
import ./effects { can_take, can_take_but_for_data, leads_to }
import ./rollback { Move }
import ./stages { Stage }
import ./syntax { Action, Step }
import ./versions { Versions }

pub spec fn drops_data(action: Action) -> Bool { action is :drop_table(_) | :alter(_, :drop(_)) }

// The "Undone by" column of README.md's table of steps.
pub spec fn opposite(action: Action) -> [Action] {
  match action {
    :deploy(version) => [:retire(version)]
    :retire(version) => [:deploy(version)]
    :replace(from, to) => [:replace(to, from)]
    :create_table(made) => [:drop_table(made.name)]
    :rename_table(from, to) => [:rename_table(to, from)]
    :alter(owner, :add(added)) => [:alter(owner, :drop(added.name))]
    :alter(owner, :rename(from, to)) => [:alter(owner, :rename(to, from))]
    :alter(owner, :make_required(name)) => [:alter(owner, :relax(name))]
    :alter(owner, :relax(name)) => [:alter(owner, :make_required(name))]
    :alter(owner, :set_default(name)) => [:alter(owner, :drop_default(name))]
    :alter(owner, :drop_default(name)) => [:alter(owner, :set_default(name))]
    :alter(owner, :create_trigger(name, source)) => [:alter(owner, :drop_trigger(name, source))]
    :alter(owner, :drop_trigger(name, source)) => [:alter(owner, :create_trigger(name, source))]
    :alter(_, :backfill(_) | :backfill_from(_, _) | :drop(_)) | :drop_table(_) => []
  }
}

// The step was taken, and there's no way to undo it.
pub spec fn is_one_way(step: Step, after: Stage) -> Bool {
  after.refusal is none and step.undo is none and drops_data(step.action)
}

spec fn moves_for(step: Step, after: Stage, number: Size) -> [Move] {
  if after.refusal is not none { return [] }
  actions: [Action] = if step.undo is some(block) { block } else { opposite(step.action) }
  actions.map(action => Move { action, undoes: number })
}

// The moves that undo step `first` and all that were reached after it, last step first.
pub spec fn moves_down_to(first: Int, steps: [Step], reached: [Stage]) -> [Move] {
  decreases reached.size - first

  number = Size.of(first) else return []
  if not (1 <= number < reached.size and number <= steps.size) { return [] }
  moves_down_to(first + 1, steps, reached) + moves_for(steps[first - 1], reached[first], number)
}

// On this walk through an undo block, every action can be taken, unless the state of the data stops
// it or an earlier one.
pub spec fn only_data_stops(block: [Action], way: [Stage], declared: Versions) -> Bool {
  way.size == block.size + 1 and every at, action in block {
    if every earlier in 0..at { can_take(way[earlier].state, block[earlier], declared) } {
      can_take_but_for_data(way[at].state, action, declared)
    }
  }
}

// The same versions are live, and the same tables have the same columns, attributes and triggers.
pub spec fn has_shape_of(now: Database, was: Database) -> Bool {
  (every name: Text { now.live.has(name) == was.live.has(name) })
    and (every name: Text { now.schema.has(name) == was.schema.has(name) })
    and every table_name, before in was.schema {
      after = now.schema[table_name]
      after.id == before.id
        and (every name: Text { after.columns.get(name) == before.columns.get(name) })
        and every name: Text { after.triggers.get(name) == before.triggers.get(name) }
    }
}

// An action's opposite really puts things back. This would catch a slip that the code shared.
pub proof fn opposites_cancel(
  first: Database,
  action: Action,
  declared: Versions,
  second: Database,
  third: Database,
) {
  require not drops_data(action) and can_take(first, action, declared)
  require leads_to(first, action, declared, second)
  claim if opposite(action).first() is some(back) {
    if can_take(second, back, declared) and leads_to(second, back, declared, third) {
      has_shape_of(third, first)
    }
  } else {
    has_shape_of(second, first)
  }
}
