import ./helpers { release_of }
import ./wording

const app = `
  table t { a required; spare }
  table split { a; b copy of a }
  version b_only { set: update split set b }
  version old { add: insert into t (a); show: select a from t }
  version both extends old { add: insert into t (a, b) }
  version reader extends both { show: select b from t }
  version new extends reader { add: insert into t (b) }
  version careless extends both { clear: update t set b? }
  `

// These seven steps move every read to t.b, while t.a is still written.
const expand = `
  add column t.b copy of a; deploy both; retire old; backfill t.b from a
  deploy reader; retire both; require t.b
  `

// Says whether the last of these steps can be rolled back.
fn outcome(steps: Str, from: Str = "old") -> Text {
  planned = release_of("{app}\nplan from {from} \{ {steps} }")
  reached = walk(planned.start, planned.steps.map(step => step.action), planned.versions)
  if Rollback.of(planned, reached).obstacle is some(found) {
    wording.obstacle(found)
  } else {
    "yes"
  }
}

test "each step that drops nothing has a reversal" {
  steps = each(
    expand,
    `create table u { a required }; rename table u to w`,
    "rename column t.spare to extra; set default t.extra; drop default t.extra",
    "relax t.a; backfill t.spare",
    "add column t.b copy of a; create trigger t.b from a; drop trigger t.b from a",
  )
  expect outcome(steps) == "yes"
}

test "rolling back doesn't undo what the newer version wrote" {
  expect outcome("{expand}; relax t.a; deploy new")
    == "undoing step 8, can't require t.a: t.a may have nulls (new/add doesn't keep it filled)"
  expect outcome("{expand}; relax t.a undo \{}; deploy new")
    == "undoing step 6 by 'deploy both', both/show reads t.a, which may be stale "
      + "(new/add doesn't keep it synced)"
}

test "a writer that's rejected only when it writes null still spoils the way back" {
  expect outcome(
    "add column t.b copy of a; deploy both; retire old; backfill t.b from a; "
      + "require t.b; deploy careless"
  )
    == "undoing step 6 by 'retire careless', both/show reads t.a, which may be stale "
      + "(careless/clear doesn't keep it synced)"
}

test "an undo block can repair the data, once the writer that spoils it is gone" {
  contract = "{expand}; relax t.a; deploy new"
  expect outcome(contract + ` undo { retire new; backfill t.a from b }`) == "yes"
  expect outcome(contract + ` undo { backfill t.a from b; retire new }`)
    .contains("can't require t.a")
}

test "a dropped column comes back only from a copy" {
  expect outcome("drop column t.spare; relax t.a") == "step 1 drops data, and has no undo block"
  expect outcome(`drop column t.spare undo { add column t.spare }`)
    == "it doesn't bring back the data of t.spare"
  expect outcome(`drop table t undo { create table t { a required; spare } }`)
    == "it doesn't bring back the data of t.a"

  contract = `
    relax t.a undo { backfill t.a from b; require t.a }
    deploy new; retire reader
    drop column t.a undo { add column t.a copy of b }
    `
  expect outcome("{expand}; {contract}") == "yes"
}

test "a stale column can be replaced by an empty one only if a copy has its data" {
  expect outcome(`drop column split.b undo { add column split.b copy of a }`) == "yes"

  // The old rows' values are only in split.a, and the new ones' only in split.b.
  expect outcome(`rename column split.a to c undo { add column split.a copy of b }`, from: "b_only")
    == "it doesn't bring back the data of split.a"
  expect outcome("rename column split.a to c", from: "b_only") == "yes"
}

test "a rollback can't drop a stale copy that was written in place of the original" {
  expect outcome(`retire old; relax t.a undo {}; add column t.b copy of a; deploy new`)
    == "undoing step 3, can't drop column t.b: t.b has data that its copies lack"
}

test "a rollback may leave a broken stage, but not pass through one or end in one" {
  expect outcome("deploy both") == "yes"
  expect outcome("deploy both; add column t.b")
    == "undoing step 2 by 'drop column t.b', both/add uses t.b, which doesn't exist"
  expect outcome("backfill t.spare", from: "both")
    == "there's nothing to undo, and both/add uses t.b, which doesn't exist"
}

test "a rollback has to end with the starting versions, and may keep new columns" {
  expect outcome(`add column t.b undo {}`) == "yes"
  steps = each(`retire old undo {}`, `add column t.b undo {}; deploy both undo {}`)
  expect outcome(steps) == "it doesn't end with just the starting versions live"
}

test "a rollback may leave a trigger in place, but can't drop a column from under it" {
  expect outcome(`create trigger split.b from a undo {}`) == "yes"
  expect outcome(`add column t.b copy of a; create trigger t.b from a undo {}`)
    == "undoing step 1, can't drop column t.b: t.b is used by a trigger"
}

test "a step that was refused isn't undone" { expect outcome("add column t.a") == "yes" }

// Returns the reason for the mistake in this undo block, if it has one.
fn mistake_in(block: Str) -> Text? {
  planned = release_of("{app}\nplan from old \{ retire old undo \{ {block} } }")
  step = planned.steps[0]
  reached = walk(planned.start, [step.action], planned.versions)
  undo_mistake(step, reached[1], planned.versions).map(found => wording.refusal(found.reason))
}

test "a refusal in an undo block is a mistake if no state of the data would avoid it" {
  expect mistake_in("") is none and mistake_in("deploy old") is none
  expect mistake_in("deploy v9") == "there's no version v9"
  expect mistake_in("deploy old; deploy old") == "old is live already"
  expect mistake_in("retire old") == "old isn't live"
  expect mistake_in("drop table u") == "there's no table u"
  expect mistake_in("rename table t to split") == "the table split exists already"
  expect mistake_in("backfill split.c from b") == "there's no column split.c"
  expect mistake_in("add column t.a") == "t.a exists already"
  expect mistake_in("require t.a") == "the column is like that already"
  expect mistake_in("add column t.b required") == "t.b can't be required before it's backfilled"
  expect mistake_in("backfill t.a from spare") == "t.a isn't declared as a copy of spare"

  create = "create trigger split.b from a"
  expect mistake_in("{create}; {create}") == "split.b has a trigger already"
  expect mistake_in("drop trigger split.b from a") == "there's no such trigger"
  expect mistake_in("{create}; drop column split.a") == "split.a is used by a trigger"
}

test "an undo block isn't tried past an action that the data stops" {
  stopped = each(
    "require t.spare",
    "backfill split.a from b",
    "backfill split.b",
    "drop column split.a",
    "deploy b_only; drop column split.b",
  )
  expect mistake_in("{stopped}; deploy v9") is none
}

test "a query that breaks in an undo block isn't a mistake, and doesn't hide one" {
  expect mistake_in("deploy both") is none
  expect mistake_in("deploy both; deploy v9") == "there's no version v9"
}

test "both versions are live while a replace is undone" {
  steps = "add column t.b copy of a; retire old; backfill t.b from a; deploy reader"
  expect outcome(steps) == "yes"

  // This would end well too, but reader is still live when old's first insert comes.
  expect outcome("{steps} undo \{ replace reader with old; retire old }")
    == "undoing step 4 by 'replace reader with old', "
      + "reader/show reads t.b, which may be stale (old/add doesn't keep it synced)"
}

test "a version that's broken has to be retired before the one that it replaced comes back" {
  expect outcome("replace old with both")
    == "undoing step 1 by 'replace both with old', both/add uses t.b, which doesn't exist"
  expect outcome(`replace old with both undo { retire both; deploy old }`) == "yes"
}
