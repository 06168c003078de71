// Walks through a list of actions, and checks the database after each.
import ./database { Database, QueryFault, Refusal }
import ./effects { can_take, can_take_but_for_data, leads_to }
import ./syntax { Action }
import ./versions { Versions }

pub type Stage {
  pub readonly state: Database,
  pub readonly refusal: Refusal?,  // Why the action that leads here changed nothing.
  pub readonly faults: List<QueryFault>,
}
  claim @faults.is_empty() == @state.is_healthy()
  claim @state.is_described_by(@faults)

fn Stage.of(take state: Database, refusal: Refusal?) -> Stage {
  faults = state.faults()
  Stage { state, refusal, faults }
}

pub fn Stage.is_safe(self) -> Bool {
  claim result == (@refusal is none and @state.is_healthy())

  @refusal is none and @faults.is_empty()
}

pub fn Stage.after(self, action: Action, declared: Versions) -> Stage {
  claim (result.refusal is none) == can_take(@state, action, declared)
  claim if result.refusal is none {
    leads_to(@state, action, declared, result.state)
  } else {
    identical(result.state, @state)
  }

  var state = copy @state
  state.apply(action, declared) catch refusal { return Stage.of(state, refusal) }
  Stage.of(state, none)
}

// The stages are the start, and then what each action makes of the one before.
pub spec fn is_walk(
  walked: [Stage],
  start: Database,
  actions: [Action],
  declared: Versions,
) -> Bool {
  walked.size == actions.size + 1
    and identical(walked[0].state, start)
    and walked[0].refusal is none
    and every at in 0..actions.size {
      identical(walked[at + 1], walked[at].after(actions[at], declared))
    }
}

pub fn walk(start: Database, actions: [Action], declared: Versions) -> List<Stage> {
  claim is_walk(result, start, actions, declared)
  claim every at, action in actions {
    before = result[at].state
    match result[at + 1].refusal {
      none => can_take(before, action, declared)
      some(reason) => not can_take(before, action, declared)
        and reason.is_due_to_data() == can_take_but_for_data(before, action, declared)
    }
  }

  var walked: List<Stage> = [Stage.of(start, none)]
  for at, action in actions { walked.push(walked[at].after(action, declared)) }

  walked
}
