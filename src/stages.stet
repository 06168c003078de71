// Walks through a list of actions, and checks the database after each.
import ./database { Database, QueryFault, Refusal }
import ./effects { can_take, can_take_but_for_data, is_deployed, leads_to }
import ./exposure { is_exposed }
import ./syntax { Action }
import ./versions { Versions }

pub type Stage {
  pub readonly state: Database,
  // The versions that may be live at some time in this stage. After a replace, that's one more than
  // the state has.
  pub readonly running: Versions,
  pub readonly refusal: Refusal?,  // Why the action that leads here changed nothing.
  // Many stages are held at once, and a draft can have thousands of faults in each. So the rest are
  // found only when they're asked for.
  pub readonly first_fault: QueryFault?,
}
  claim every name, _ in @state.live { identical(@running.get(name), @state.live.get(name)) }
  claim (@first_fault is none) == @state.serves(@running)
  claim if @first_fault is some(found) { @state.is_at_fault(found, @running) }

fn Stage.of(take state: Database, take running: Versions, refusal: Refusal?) -> Stage {
  proved require every name, _ in state.live { identical(running.get(name), state.live.get(name)) }

  first_fault = state.first_fault_among(running)
  Stage { state, running, refusal, first_fault }
}

pub fn Stage.faults(self) -> List<QueryFault> {
  claim result.is_empty() == @is_healthy()
  claim @state.is_described_by(result, @running)

  if @first_fault is none { [] } else { @state.faults_among(@running) }
}

// Every query of every version that may be live is valid.
pub spec fn Stage.is_healthy(self) -> Bool { @state.serves(@running) }

pub fn Stage.after(self, action: Action, declared: Versions) -> Stage {
  claim (result.refusal is none) == can_take(@state, action, declared)
  claim if result.refusal is none {
    leads_to(@state, action, declared, result.state)
  } else {
    identical(result.state, @state)
  }

  claim if result.refusal is none and action is :replace(_, incoming) {
    is_deployed(@state.live, :deploy(incoming), declared, result.running)
  } else {
    identical(result.running, result.state.live)
  }

  claim if result.refusal is none and action is :deploy(_) | :replace(_, _) {
    is_exposed(@state.schema, result.state.live, result.state.schema)
  }

  var state = copy @state
  state.apply(action, declared) catch refusal { return Stage.of(state, @state.live, refusal) }
  :replace(_, incoming) = action else return Stage.of(state, state.live, none)

  // The new version comes up before the old one goes down, so the old one meets what it writes.
  var running = copy @state.live
  running[incoming] = declared[incoming]
  Stage.of(state, running, none)
}

// Writing a replace hides no problem that deploying its new version would show, and adds none.
pub proof fn replacing_hides_nothing(
  before: Stage,
  outgoing: Text,
  incoming: Text,
  declared: Versions,
) {
  require before.state.live.has(outgoing)
  require before.after(:replace(outgoing, incoming), declared) returns _
  require before.after(:deploy(incoming), declared) returns _

  spec replaced = before.after(:replace(outgoing, incoming), declared)
  spec deployed = before.after(:deploy(incoming), declared)
  claim (replaced.refusal is none) == (deployed.refusal is none)
  claim if replaced.refusal is none { replaced.is_healthy() == deployed.is_healthy() }

  if replaced.refusal is none {
    database.outgoing_spoils_no_more(
      before.state.schema, outgoing, before.state.live, replaced.running, replaced.state.live,
      replaced.state.schema,
    )
    database.exposures_agree(
      before.state.schema, replaced.running, replaced.state.schema, deployed.running,
      deployed.state.schema,
    )
  }
}

// The stages are the start, and then what each action makes of the one before.
pub spec fn is_walk(
  walked: [Stage],
  start: Database,
  actions: [Action],
  declared: Versions,
) -> Bool {
  walked.size == actions.size + 1
    and identical(walked[0].state, start)
    and identical(walked[0].running, start.live)
    and walked[0].refusal is none
    and every at in 0..actions.size {
      identical(walked[at + 1], walked[at].after(actions[at], declared))
    }
}

pub fn walk(start: Database, actions: [Action], declared: Versions) -> List<Stage> {
  claim is_walk(result, start, actions, declared)
  claim every at, action in actions {
    before = result[at].state
    match result[at + 1].refusal {
      none => can_take(before, action, declared)
      some(reason) => not can_take(before, action, declared)
        and reason.is_due_to_data() == can_take_but_for_data(before, action, declared)
    }
  }

  var walked: List<Stage> = [Stage.of(start, start.live, none)]
  for at, action in actions { walked.push(walked[at].after(action, declared)) }

  walked
}
