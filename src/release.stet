// Puts the declarations of all the files together.
import ./database { Database }
import ./declared_tables { is_as_complete_as_declared, is_synced_throughout }
import ./exposure { is_exposed }
import ./parse { Declaration }
import ./syntax { InputError, Plan, Step, TableDeclaration, TriggerDeclaration, VersionDeclaration }
import ./tables { Table }
import ./versions { Versions, are_versions_of, resolve }
import ./wording

pub data Release { start: Database, steps: List<Step>, versions: Versions }

// The schema has the declared tables and no others, each as complete as it's declared.
pub spec fn has_tables(schema: Map<Text, Table>, declarations: [Declaration]) -> Bool {
  (every declaration in declarations {
    if declaration is :starting_table(declared) {
      schema.get(declared.name) is some(found)
        and is_as_complete_as_declared(found, declared.columns)
    }
  })
    and every name, _ in schema {
      any declaration in declarations {
        declaration is :starting_table(declared) and declared.name == name
      }
    }
}

// The tables have the declared triggers and no others, in whatever order those came.
pub spec fn has_triggers(schema: Map<Text, Table>, triggers: [TriggerDeclaration]) -> Bool {
  (every declared in triggers {
    schema.get(declared.table_name) is some(owner)
      and owner.triggers.get(declared.column) == declared.source
  })
    and every table_name, owner in schema {
      every name, _ in owner.triggers {
        any declared in triggers {
          declared.table_name == table_name and declared.column == name
        }
      }
    }
}

// The named versions are live with all of their queries, and no others are.
pub spec fn are_exactly_these_versions(live: Versions, names: [Text], declared: Versions) -> Bool {
  every name: Text {
    live.has(name) == names.has(name)
      and if live.has(name) { identical(live.get(name), declared.get(name)) }
  }
}

pub spec fn versions_in(declarations: [Declaration]) -> [VersionDeclaration] {
  declarations.flat_map(declaration => if declaration is :version(declared) {
    [declared]
  } else {
    []
  })
}

pub spec fn triggers_in(declarations: [Declaration]) -> [TriggerDeclaration] {
  declarations.flat_map(declaration => if declaration is :starting_trigger(declared) {
    [declared]
  } else {
    []
  })
}

pub fn assemble(declarations: [Declaration]) -> Release {
  // There's a plan, and the release is what every plan in the input says.
  claim if succeeds {
    any declaration in declarations { declaration is :plan(_) }
  }

  claim if succeeds {
    every declaration in declarations {
      if declaration is :plan(plan) {
        result.steps == plan.steps
          and are_exactly_these_versions(result.start.live, plan.starting_versions, result.versions)
      }
    }
  }

  claim if succeeds { are_versions_of(result.versions, versions_in(declarations)) }

  // The tables are as they're declared, less what the starting versions spoil.
  claim if succeeds {
    any found: Map<Text, Table> {
      has_tables(found, declarations)
        and has_triggers(found, triggers_in(declarations))
        and is_exposed(found, result.start.live, result.start.schema)
    }
  }

  // No copy counts as current on the word of one that's declared stale.
  claim if succeeds {
    every declaration in declarations {
      if declaration is :starting_table(declared) { is_synced_throughout(declared.columns) }
    }
  }

  var start = Database(), declared_versions = List<VersionDeclaration>(), plans = List<Plan>()
  var triggers = List<TriggerDeclaration>()
  for at, declaration in declarations {
    invariant start.live.is_empty() and has_tables(start.schema, declarations[..at])
    invariant every done in declarations[..at] {
      if done is :plan(plan) { plans.has(plan) }
    }

    invariant identical(declared_versions[..], versions_in(declarations[..at]))
    invariant triggers == triggers_in(declarations[..at]) and has_triggers(start.schema, [])

    match declaration {
      :starting_table(declared) => {
        start.adopt(declared) catch e {
          fail InputError { at: declared.at, message: wording.refusal(e) }
        }

        check_synced(declared)
      }
      :starting_trigger(declared) => triggers.push(declared)
      :version(declared) => declared_versions.push(declared)
      :plan(plan) => plans.push(plan)
    }
  }

  // A trigger may come ahead of its table, and has to be there before any version writes.
  for at, declared in triggers {
    invariant start.live.is_empty() and has_tables(start.schema, declarations)
    invariant has_triggers(start.schema, triggers[..at])

    start.adopt_trigger(declared) catch e {
      fail InputError { at: declared.at, message: wording.refusal(e) }
    }
  }

  plan = plans.first() else fail InputError { at: none, message: "there's no plan in the input" }
  if plans.get(1) is some(second) {
    fail InputError { at: second.at, message: "there's a plan already, at {plan.at}" }
  }

  resolved = resolve(declared_versions)
  deploy_all(edit start, plan.starting_versions, resolved) catch e {
    fail InputError { at: plan.at, message: wording.refusal(e) }
  }

  Release { start, steps: plan.steps, versions: resolved }
}

// A copy that matches a stale one is stale too, and `synced` would make it count as current.
fn check_synced(declared: TableDeclaration) {
  claim succeeds == is_synced_throughout(declared.columns)

  stale = declared.columns.filter(column => column.copy_of is not none and not column.is_synced)
  for column in declared.columns {
    if column.is_synced
        and stale.first_where(other => column.copy_of == other.name) is some(source) {
      message = "{column.name} can't be synced, since {source.name} isn't"
      fail InputError { at: declared.at, message }
    }
  }
}

fn deploy_all(edit start: Database, names: [Text], declared: Versions) {
  proved require start.live.is_empty()
  claim if succeeds {
    are_exactly_these_versions(start.live, names, declared)
      and is_exposed(old start.schema, start.live, start.schema)
  }

  for name in names {
    // However many are deployed so far, it's as if they had all been deployed at once.
    invariant is_exposed(old start.schema, start.live, start.schema)

    spec before = start
    start.apply(:deploy(name), declared)
    proof database.exposures_add_up(
      old start.schema,
      before.live,
      before.schema,
      start.live,
      start.schema,
    )
  }
}
