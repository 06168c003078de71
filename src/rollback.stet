// The way back from a step to the start of the plan, and whether it's safe to take.
import ./database { Database, QueryFault, Refusal }
import ./definitions { holds_data_of, restores }
import ./release { Release }
import ./reversals { drops_data, is_one_way, moves_down_to, only_data_stops, opposite }
import ./stages { Stage, is_walk, walk }
import ./syntax { Action, Alteration, ColumnName, Step }
import ./tables { Table }
import ./versions { Versions }

// One action of a rollback, and the number of the step that it helps to undo.
pub data Move { action: Action, undoes: Int }

pub type Obstacle =
  | irreversible(step: Int)
  | refused(Move, Refusal)
  | breaks(after: Move?, QueryFault)  // There's no move if the rollback has none.
  | other_versions
  | data_lost(ColumnName)

// Stage 0 is where the rollback begins, and stage n follows its nth move. There are no stages if a
// step can't be reversed.
pub data Rollback { moves: List<Move>, stages: List<Stage>, obstacle: Obstacle? }

// The first stage may be broken, since that's a reason to roll back, unless it's also the last.
pub spec fn leads_back(way: [Stage], start: Database) -> Bool {
  way.last() is some(end)
    and (every at in 1..way.size { way[at].refusal is none and way[at].is_healthy() })
    and end.is_healthy()
    and (every name: Text { end.state.live.has(name) == start.live.has(name) })
    and restores(end.state.schema, start.schema)
}

// `reached` has the plan's stages, from its start to the one that's being abandoned.
pub fn Rollback.of(planned: Release, reached: [Stage]) -> Rollback {
  require 1 <= reached.size <= planned.steps.size + 1
  claim (result.obstacle is none) == leads_back(result.stages, planned.start)

  // It gives up only at a step that can't be undone. Otherwise it undoes every step, last first.
  claim if result.obstacle is some(:irreversible(number)) {
    1 <= number < reached.size and is_one_way(planned.steps[number - 1], reached[number])
  } else {
    result.moves == moves_down_to(1, planned.steps, reached) and every number in 1..reached.size {
      not is_one_way(planned.steps[number - 1], reached[number])
    }
  }

  claim result.obstacle is some(:irreversible(_))
    or is_walk(
      result.stages,
      reached[reached.size - 1].state,
      result.moves.map(move => move.action),
      planned.versions,
    )

  moves = moves_back(planned, reached) catch Irreversible { step } {
    return Rollback { moves: [], stages: [], obstacle: :irreversible(step) }
  }

  way = walk(reached[reached.size - 1].state, moves.map(move => move.action), planned.versions)
  obstacle = obstacle_on(way, moves) else obstacle_at_end(way[moves.size], planned.start)
  Rollback { moves, stages: way, obstacle }
}

type Irreversible { step: Int }

fn moves_back(planned: Release, reached: [Stage]) -> List<Move> {
  require 1 <= reached.size <= planned.steps.size + 1

  var moves = List<Move>()
  for number in reverse 1..reached.size {
    invariant moves == moves_down_to(number, planned.steps, reached)

    // The loop has passed no step that it should have given up at.
    invariant every later in number..reached.size {
      not is_one_way(planned.steps[later - 1], reached[later])
    }

    if reached[number].refusal is not none { continue }  // It did nothing to undo.
    step = planned.steps[number - 1]
    actions = step.undo else reversal(step.action) else fail Irreversible { step: number }
    moves += actions.map(action => Move { action, undoes: number })
  }

  moves
}

// Returns none for an action that destroys data.
fn reversal(action: Action) -> List<Action>? {
  claim if result is some(actions) { actions == opposite(action) }
  claim (result is none) == drops_data(action)

  match action {
    :deploy(version) => [:retire(version)]
    :retire(version) => [:deploy(version)]
    :replace(outgoing, incoming) => [:replace(incoming, outgoing)]
    :create_table(declared) => [:drop_table(declared.name)]
    :drop_table(_) => none
    :rename_table(name, new_name) => [:rename_table(new_name, name)]
    :alter(name, alteration) =>
      (try column_reversal(alteration)).map(back => Action.alter(name, back))
  }
}

fn column_reversal(alteration: Alteration) -> List<Alteration>? {
  match alteration {
    :add(declared) => [:drop(declared.name)]
    :drop(_) => none
    :rename(name, new_name) => [:rename(new_name, name)]
    :make_required(name) => [:relax(name)]
    :relax(name) => [:make_required(name)]
    :set_default(name) => [:drop_default(name)]
    :drop_default(name) => [:set_default(name)]
    :create_trigger(name, source) => [:drop_trigger(name, source)]
    :drop_trigger(name, source) => [:create_trigger(name, source)]
    :backfill(_) | :backfill_from(_, _) => []  // What it wrote stays.
  }
}

fn obstacle_on(way: [Stage], moves: [Move]) -> Obstacle? {
  require way.size == moves.size + 1
  claim (result is none)
    == every at in 1..way.size { way[at].refusal is none and way[at].is_healthy() }

  for at in 1..way.size {
    if way[at].refusal is some(reason) { return :refused(moves[at - 1], reason) }
    if way[at].first_fault is some(fault) { return :breaks(moves[at - 1], fault) }
  }

  none
}

// A plan's own undo blocks needn't lead back to the start, so this checks that they did. They may
// leave new tables and columns in place.
fn obstacle_at_end(end: Stage, start: Database) -> Obstacle? {
  if end.first_fault is some(fault) { return :breaks(none, fault) }
  live = end.state.live
  if live.any((name, _) => not start.live.has(name))
      or start.live.any((name, _) => not live.has(name)) {
    return :other_versions
  }

  :data_lost(try lost_column(end.state.schema, start.schema))
}

fn lost_column(end: Map<Text, Table>, start: Map<Text, Table>) -> ColumnName? {
  claim (result is none) == restores(end, start)

  for table_name, was in start {
    for column, _ in was.columns {
      if not (end.get(table_name) is some(now) and survives(column, was, now)) {
        return ColumnName { table_name, column }
      }
    }
  }

  none
}

fn survives(name: Text, was: Table, now: Table) -> Bool {
  require was.columns.has(name)
  claim result == holds_data_of(now, was, name)

  column = now.columns.get(name) else return false
  if now.id != was.id or column.origin != was.columns[name].origin { return false }
  if not now.stale.has(name) { return true }

  // A stale column that was dropped and added again is empty, and may have had the only good value
  // of some row.
  was.stale.has(name)
    and (column.id == was.columns[name].id
      or now.columns.any(
        (other_name, other) => other.origin == column.origin and not now.stale.has(other_name)
      ))
}

// An action of an undo block that would be refused whatever the rows held.
pub data UndoMistake { action: Action, reason: Refusal }

// Tries a step's undo block from the stage right after the step, up to the first refusal.
pub fn undo_mistake(step: Step, after: Stage, declared: Versions) -> UndoMistake? {
  claim (result is none)
    == if after.refusal is none and step.undo is some(block) {
      only_data_stops(block, walk(after.state, block, declared), declared)
    }

  if after.refusal is not none { return none }
  block = try step.undo
  way = walk(after.state, block, declared)
  for at, action in block {
    if way[at + 1].refusal is some(reason) {
      return if reason.is_due_to_data() { none } else { UndoMistake { action, reason } }
    }
  }

  none
}
