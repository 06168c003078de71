import ./helpers { step_of, versions_of }

const declared = `
  version old { add: insert into t (a); show: select a from t }
  version both { add: insert into t (a, b); show: select a from t }
  version new { add: insert into t (b); show: select b from t }
  version best_effort { add: insert into t (a, b?); show: select b? from t }
  `

fn Database.run(edit self, steps: [Str]) {
  for step in steps { @apply(step_of(step).action, versions_of(declared)) }
}

fn Database.faults(self) -> List<QueryFault> { @faults_among(@live) }

fn with_new_copy() -> Database {
  var database = Database()
  database.run([`create table t { a required }`, "deploy old", "add column t.b copy of a"])
  database
}

test "a backfill doesn't count while an old writer is live, or once it's retired" {
  var database = with_new_copy()
  database.run(["deploy both", "backfill t.b from a"])
  expect database.run(["require t.b"]) fails Refusal.by_table(
    "t",
    :has_nulls("b", :writer("old", "add")),
  )
  database.run(["retire old"])
  expect database.run(["require t.b"]) fails Refusal.by_table(
    "t",
    :has_nulls("b", :writer("old", "add")),
  )
  database.run(["backfill t.b from a", "require t.b"])
  expect database.faults().is_empty()
}

test "bringing an old writer back undoes a backfill" {
  var database = with_new_copy()
  database.run(["deploy both", "retire old", "backfill t.b from a"])
  expect database.schema["t"].stale.is_empty()
  database.run(["deploy old", "retire old"])
  expect database.schema["t"].stale["b"] == :writer("old", "add")
}

test "the faults of every live version are found" {
  var database = with_new_copy()
  database.run(["relax t.a", "deploy new"])
  expect database.faults().map(found => "{found.version}/{found.query}") == ["old/show", "new/show"]
}

test "an insert that's always rejected spoils nothing" {
  var database = with_new_copy()
  database.run(["deploy new"])
  expect database.faults().map(found => "{found.version}/{found.query}") == ["new/add", "new/show"]
}

test "steps that name the wrong thing are refused" {
  var database = with_new_copy()
  expect database.run(["deploy old"]) fails Refusal.already_live("old")
  expect database.run(["deploy v9"]) fails Refusal.no_version("v9")
  expect database.run(["retire new"]) fails Refusal.not_live("new")
  expect database.run([`create table t {}`]) fails Refusal.table_exists("t")
  database.run(["rename table t to u"])
  expect database.run(["drop table t"]) fails Refusal.no_table("t")
  database.run(["drop table u"])
  expect database.schema.is_empty()
}

test "a copy that may get null where another gets a value can't be read, or take its place" {
  var database = with_new_copy()
  database.run(["deploy best_effort", "retire old", "backfill t.b from a"])
  expect database.faults().map(found => "{found.version}/{found.query}") == ["best_effort/show"]
  expect database.run(["drop column t.a"]) fails Refusal.by_table("t", :no_current_copy("a"))
}

test "a drop is judged by the copies as it finds them, and not as later inserts leave them" {
  var database = Database()
  database.run([
    `create table t { a; x default; y copy of x; z copy of x default }`,
    "deploy old",
    "drop column t.x",
  ])

  // t.y is the oldest copy now, and t.z's default differs from it.
  expect database.schema["t"].stale.keys() == ["y", "z"]
  expect database.run(["drop column t.z"]) fails Refusal.by_table("t", :no_current_copy("z"))
}

test "a table's triggers follow it when it's renamed, and go when it's dropped" {
  var database = with_new_copy()
  database.run(["create trigger t.b from a", "rename table t to u"])
  expect database.schema["u"].triggers["b"] == "a"
  database.run(["drop table u", `create table u { a; b copy of a }`])
  expect database.schema["u"].triggers.is_empty()
}

test "a trigger can fill a required column, and an insert that it always breaks spoils nothing" {
  var database = with_new_copy()
  database.run(["create trigger t.b from a", "create trigger t.a from b", "backfill t.b from a"])
  database.run(["require t.b", "deploy new"])
  expect database.faults().is_empty()

  // The null that t.x gets takes the place of t.y's default.
  database.run([
    "drop table t",
    "retire new",
    "retire old",
    `create table t { a; x; y copy of x required default }`,
    "create trigger t.y from x",
    "deploy old",
  ])
  expect database.faults().map(found => found.fault) is [:leaves_required_null(name)]
    and name.column == "y"
  expect database.schema["t"].nulls.is_empty()
}

test "a replace changes only its own two versions, and a refused one changes none" {
  var database = with_new_copy()
  database.run(["deploy both"])
  expect database.run(["replace v8 with both"]) fails Refusal.not_live("v8")
  expect database.run(["replace new with v9"]) fails Refusal.not_live("new")
  expect database.run(["replace old with both"]) fails Refusal.already_live("both")
  expect database.run(["replace old with old"]) fails Refusal.already_live("old")
  expect database.run(["replace old with v9"]) fails Refusal.no_version("v9")
  expect database.live.keys() == ["old", "both"]
  database.run(["replace old with new"])
  expect database.live.keys().sorted() == ["both", "new"]
}
