// Puts the declarations of all the files together.
import ./database { Database }
import ./parse { Declaration }
import ./syntax { InputError, Plan, Step, VersionDeclaration }
import ./versions { Versions, resolve }
import ./wording

pub data Release { start: Database, steps: List<Step>, versions: Versions }

pub fn assemble(declarations: [Declaration]) -> Release {
  var start = Database(), declared_versions = List<VersionDeclaration>(), plans = List<Plan>()
  for declaration in declarations {
    match declaration {
      :starting_table(declared) => start.adopt(declared) catch e {
        fail InputError { at: declared.at, message: wording.refusal(e) }
      }
      :version(declared) => declared_versions.push(declared)
      :plan(plan) => plans.push(plan)
    }
  }

  plan = plans.first() else fail InputError { at: none, message: "there's no plan in the input" }
  if plans.get(1) is some(second) {
    fail InputError { at: second.at, message: "there's a plan already, at {plan.at}" }
  }

  resolved = resolve(declared_versions)
  for name in plan.starting_versions {
    start.apply(:deploy(name), resolved) catch e {
      fail InputError { at: plan.at, message: wording.refusal(e) }
    }
  }

  Release { start, steps: plan.steps, versions: resolved }
}
