// Draws random releases, each with what the model makes of it.
import random { Rng }
import ./model { Action, Query, Use, World }

const names: List<Text> = ["a", "b", "c"]
const version_count = 3
const step_count = 8

data Step { action: Action, undo: List<Action>? }

fn chance(edit rng: Rng, percent: Int) -> Bool { rng.below(100) < percent }

fn some_name(edit rng: Rng) -> Text { names[[0, 0, 1, 1, 2][rng.below(5)]] }

// No column comes up twice.
fn some_uses(edit rng: Rng, draws: Int) -> List<Use> {
  columns = Set.of(List.filled_by(draws, _ => some_name(edit rng))).keys()
  columns.map(column => Use { column, is_nullable: chance(edit rng, 30) })
}

fn some_query(edit rng: Rng) -> Query {
  filters = some_uses(edit rng, if chance(edit rng, 30) { 1 } else { 0 })
  match rng.below(10) {
    0..=2 => Query { verb: :select, reads: some_uses(edit rng, rng.below(2)) + filters, writes: [] }
    3..=5 => Query { verb: :insert, reads: [], writes: some_uses(edit rng, rng.below(4)) }
    6..=8 => Query { verb: :update, reads: filters, writes: some_uses(edit rng, 1 + rng.below(3)) }
    else => Query { verb: :delete, reads: filters, writes: [] }
  }
}

fn some_action(edit rng: Rng) -> Action {
  (name, other, flag) = (some_name(edit rng), some_name(edit rng), chance(edit rng, 50))
  match rng.below(14) {
    0..=4 => :set_live(rng.below(version_count), flag)
    5 | 6 => :add(name, if chance(edit rng, 80) { other } else { none }, flag)
    7 => :drop(name)
    8 => :rename(name, other)
    9 => :set_required(name, flag)
    10 => :set_default(name, flag)
    11 => :fill(name)
    else => :fill_from(name, other)
  }
}

fn query_text(query: Query) -> Text {
  match query.verb {
    :select => {
      selected = query.reads.first_items(1)
      "select {listed(selected)} from t{where_clause(query.reads[selected.size..])}"
    }
    :insert => "insert into t ({listed(query.writes)})"
    :update => "update t set {listed(query.writes)}{where_clause(query.reads)}"
    :delete => "delete from t{where_clause(query.reads)}"
  }
}

fn where_clause(reads: [Use]) -> Text {
  if reads.is_empty() { "" } else { " where {listed(reads)}" }
}

fn listed(uses: [Use]) -> Text {
  uses.map(use => "{use.column}{if use.is_nullable { "?" } else { "" }}").join(", ")
}

fn action_text(action: Action) -> Text {
  match action {
    :set_live(version, true) => "deploy v{version}"
    :set_live(version, false) => "retire v{version}"
    :add(name, copy_of, has_default) => {
      source = copy_of.map(other => " copy of {other}") else ""
      "add column t.{name}{source}{if has_default { " default" } else { "" }}"
    }
    :drop(name) => "drop column t.{name}"
    :rename(name, new_name) => "rename column t.{name} to {new_name}"
    :set_required(name, true) => "require t.{name}"
    :set_required(name, false) => "relax t.{name}"
    :set_default(name, true) => "set default t.{name}"
    :set_default(name, false) => "drop default t.{name}"
    :fill(name) => "backfill t.{name}"
    :fill_from(name, source) => "backfill t.{name} from {source}"
  }
}

fn step_text(step: Step) -> Text {
  undo = step.undo.map(actions => " undo \{ {actions.map(action_text).join("; ")} }") else ""
  "{action_text(step.action)}{undo}\n"
}

fn opposite(action: Action) -> List<Action>? {
  match action {
    :set_live(version, flag) => [:set_live(version, not flag)]
    :add(name, _, _) => [:drop(name)]
    :drop(_) => none
    :rename(name, new_name) => [:rename(new_name, name)]
    :set_required(name, flag) => [:set_required(name, not flag)]
    :set_default(name, flag) => [:set_default(name, not flag)]
    :fill(_) | :fill_from(_, _) => []
  }
}

// Returns the actions that undo the steps, with each one's step number, or none if a step drops
// data.
fn way_back(taken: [(Int, Step)]) -> List<(Int, Action)>? {
  var moves = List<(Int, Action)>()
  for (number, step) in reverse taken {
    actions = step.undo else opposite(step.action) else return none
    moves += actions.map(action => (number, action))
  }

  moves
}

fn leads_back(moves: [(Int, Action)], reached: World, start: World) -> Bool {
  var world = copy reached
  for (_, action) in moves {
    world = world.after(action) else return false
    if not world.faults().is_empty() { return false }
  }

  world.faults().is_empty() and world.is_back_at(start)
}

// Returns the columns of a starting table, and the actions that give the model the same one.
fn some_table(edit rng: Rng) -> (Text, List<Action>) {
  add_a = Action.add("a", none, false)
  require_a: List<Action> = [add_a, :fill("a"), :set_required("a", true)]
  copy_a: List<Action> = [:add("b", "a", false), :fill_from("b", "a")]
  match rng.below(4) {
    0 => ("a; b default filled", [add_a, :add("b", none, true)])
    1 => ("a required", require_a)
    2 => ("a; b copy of a synced", [add_a] + copy_a)
    else => ("a required; b copy of a synced filled", require_a + copy_a)
  }
}

// What's true after a step, or at the start.
pub data Outcome {
  action: Text,
  is_refused: Bool = false,
  world: World,
  moves_back: List<(Int, Text)> = [],
  permits_rollback: Bool = true,
}

pub fn Outcome.is_safe(self) -> Bool { not @is_refused and @world.faults().is_empty() }

// Each query and each step has a line of the text to itself. Outcome 0 is the start.
pub data Sample { text: Text, outcomes: List<Outcome> }

pub fn some_release(edit rng: Rng) -> Sample {
  queries =
    List.filled_by(version_count, _ => List.filled_by(rng.below(3), _ => some_query(edit rng)))
  (columns, setup) = some_table(edit rng)
  var text = "table t \{ {columns} }\n", start = World(queries)
  for action in setup + [:set_live(0, true)] { start = start.after(action) else panic("bad setup") }
  for version, list in queries {
    entries = List.filled_by(list.size, number => "q{number}: {query_text(list[number])}\n")
    text += "version v{version} \{\n{entries.join("")}}\n"
  }

  (steps, outcomes) = some_steps(edit rng, start)
  Sample { text: "{text}plan from v0 \{\n{steps}}", outcomes }
}

fn some_steps(edit rng: Rng, start: World) -> (Text, List<Outcome>) {
  var world = copy start, text = "", taken = List<(Int, Step)>()
  var outcomes: List<Outcome> = [Outcome { action: "start", world: start }]
  while outcomes.size <= step_count {
    var step = Step { action: some_action(edit rng), undo: none }
    next = world.after(step.action)
    if next is none and chance(edit rng, 85) { continue }
    if chance(edit rng, 25) {
      step.undo = (opposite(step.action) else []).first_items(rng.below(3))
        + List.filled_by(rng.below(2), _ => some_action(edit rng))
    }

    text += step_text(step)
    if next is some(changed) {
      world = changed
      taken.push((outcomes.size, step))
    }

    way = way_back(taken)
    outcomes.push(Outcome {
      action: action_text(step.action),
      is_refused: next is none,
      world,
      moves_back: (way else []).map(((number, action)) => (number, action_text(action))),
      permits_rollback: way is some(moves) and leads_back(moves, world, start),
    })
  }

  (text, outcomes)
}
