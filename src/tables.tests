import ./helpers { query_of, step_of, table_of }

fn Table.run(edit self, step: Str) {
  :alter(_, alteration) = step_of(step).action else panic("expected a change to a column")
  @alter(alteration)
}

fn with_triggers(columns: Str, triggers: [Str]) -> Table {
  var t = table_of(columns)
  for trigger in triggers { t.run("create trigger t.{trigger}") }
  t
}

test "a starting column is only as complete as it's declared" {
  t = table_of("a required; b filled; c default; d copy of a filled; e copy of c synced")
  expect t.nulls.keys() == ["c", "e"]
  expect t.stale.keys() == ["d"]
  expect table_of("a; a") fails Refusal.name_taken("a")
  expect table_of("a copy of b; b") fails Refusal.no_column("b")
}

test "a new column can be required once it's backfilled" {
  var t = table_of("")
  expect t.run("add column t.a required") fails Refusal.required_too_soon("a")
  t.run("add column t.a")
  t.run("set default t.a")
  expect t.run("require t.a") fails Refusal.has_nulls("a", :never_backfilled)
  t.run("backfill t.a")
  t.run("require t.a")
  expect t.run("require t.a") fails Refusal.already_so
  t.run("add column t.b required default")
}

test "a default doesn't make a copy complete" {
  var t = table_of("a required")
  expect t.run("add column t.b copy of a default required") fails Refusal.required_too_soon("b")
  t.run("add column t.b copy of a default")
  expect t.run("require t.b") fails Refusal.is_stale("b", :never_backfilled)
  expect t.run("backfill t.b") fails Refusal.needs_source("b")
  t.run("backfill t.b from a")
  t.run("require t.b")
}

test "a backfill is only as good as its source" {
  var t = table_of("a; b copy of a filled; c copy of a required; other required")
  expect t.run("backfill t.a from b") fails Refusal.is_stale("b", :from_the_start)
  expect t.run("backfill t.b from other") fails Refusal.not_a_copy("b", "other")
  expect t.run("backfill t.a from a") fails Refusal.not_a_copy("a", "a")
  expect t.run("backfill t.c from a") fails Refusal.has_nulls("a", :from_the_start)
  t.run("backfill t.b from a")
  expect t.nulls["b"] == :nulls_in_source("a") and not t.stale.has("b")
}

test "filling one copy's nulls leaves the other behind" {
  var t = table_of("a; b copy of a synced; c filled; d copy of c synced filled")
  t.run("backfill t.a")
  t.run("backfill t.c")
  expect t.stale.keys() == ["b"] and t.stale["b"] == :filled_alone("a")
}

test "the only current copy can't be dropped ahead of a stale one" {
  var t = table_of("a; b copy of a")
  expect t.run("drop column t.a") fails Refusal.no_current_copy("a")
  t.run("drop column t.b")
  t.run("drop column t.a")
  expect t.columns.is_empty() and t.nulls.is_empty() and t.stale.is_empty()
}

test "a stale column can be dropped only while one of its copies is current" {
  var t = table_of("a; b copy of a; c copy of b; d copy of c; other")
  t.run("drop column t.d")
  t.expose_to("v", query_of("update t set b"))
  name = each("a", "b", "c")
  expect t.run("drop column t.{name}") fails Refusal.no_current_copy(name)
}

test "a renamed column keeps its state and its copies" {
  var t = table_of("a required; b copy of a")
  expect t.run("rename column t.b to a") fails Refusal.name_taken("a")
  t.run("rename column t.b to c")
  expect t.nulls.keys() == ["c"] and t.stale.keys() == ["c"]
  expect t.copies_of(t.columns["a"]) == ["c"]
}

// Returns the columns that the query may leave null, and those that it may leave stale.
fn spoiled(columns: Str, query: Str, triggers: [Str] = []) -> (Text, Text) {
  var t = with_triggers(columns, triggers)
  t.expose_to("v", query_of(query))
  (blamed_on_writer(t.nulls), blamed_on_writer(t.stale))
}

fn blamed_on_writer(causes: Marks) -> Text {
  causes.filter((_, cause) => cause == :writer("v", "q")).keys().join(" ")
}

test "a writer leaves nulls by writing one, or by inserting a row without the column" {
  columns = "a filled; b filled; c filled default"
  expect spoiled(columns, "insert into t (a)") == ("b", "")
  expect spoiled(columns, "insert into t (a, b, c?)") == ("c", "")
  expect spoiled(columns, "update t set a") == ("", "")
  expect spoiled(columns, "update t set a?") == ("a", "")
  expect spoiled(columns, "delete from t where a?") == ("", "")
}

test "writing one copy leaves the others stale, in either direction" {
  columns = "a filled; b copy of a filled synced; c copy of b filled synced; other"
  expect spoiled(columns, "update t set a") == ("", "b c")
  expect spoiled(columns, "update t set b, c") == ("", "a")
  expect spoiled(columns, "insert into t (a, b)") == ("c", "c")
  expect spoiled(columns, "update t set a, b, c") == ("", "")
  expect spoiled(columns, "update t set other") == ("", "")
}

test "a copy that may be given null is stale, unless the others may be too" {
  columns = "a filled; b copy of a filled synced; c copy of a required synced"
  expect spoiled(columns, "update t set a, b?, c") == ("b", "b")
  expect spoiled(columns, "insert into t (a?, b, c)") == ("a", "a")
  expect spoiled(columns, "update t set a?, b?, c?") == ("a b", "")

  // The calls that would give it null are rejected.
  expect spoiled(columns, "update t set a, b, c?") == ("", "")
}

test "copies that an insert leaves out agree only if their defaults do" {
  expect spoiled("a; b copy of a synced", "insert into t ()").1 == ""
  expect spoiled("a default; b copy of a synced default", "insert into t ()").1 == ""
  expect spoiled("a default; b copy of a synced", "insert into t ()").1 == "b"
  expect spoiled("a; b copy of a synced default", "insert into t ()").1 == "b"
}

test "a trigger joins two copies, and a column has at most one" {
  var t = table_of("a; b copy of a; c copy of b; other")
  verb = each("create", "drop")
  expect t.run("{verb} trigger t.x from y") fails Refusal.no_column("x")
  expect t.run("{verb} trigger t.b from y") fails Refusal.no_column("y")

  t.run("create trigger t.a from c")
  expect t.run("create trigger t.a from other") fails Refusal.not_a_copy("a", "other")
  expect t.run("create trigger t.a from a") fails Refusal.not_a_copy("a", "a")
  expect t.run("create trigger t.a from b") fails Refusal.has_trigger("a")
  expect t.run("create trigger t.a from c") fails Refusal.has_trigger("a")
  expect t.run("drop trigger t.a from b") fails Refusal.no_trigger
  expect t.run("drop trigger t.a from other") fails Refusal.no_trigger
  expect t.run("drop trigger t.c from a") fails Refusal.no_trigger
  t.run("drop trigger t.a from c")
  expect t.triggers.is_empty()
}

test "a column at either end of a trigger can't be dropped or renamed, whatever else is wrong" {
  var t = table_of("a; b copy of a; c copy of a")
  t.run("create trigger t.b from a")
  name = each("a", "b")
  expect t.run("drop column t.{name}") fails Refusal.used_by_trigger(name)
  expect t.run("rename column t.{name} to c") fails Refusal.used_by_trigger(name)
  t.run("rename column t.c to d")
  t.run("drop trigger t.b from a")
  t.run("rename column t.{name} to c")
}

const three_copies = "a filled; b copy of a filled synced; c copy of a filled synced"

test "triggers carry a write one way, along a chain or around a loop" {
  chain = ["b from a", "c from b"]
  expect spoiled(three_copies, "insert into t (a)", chain) == ("", "")
  expect spoiled(three_copies, "update t set a?", chain) == ("a b c", "")
  expect spoiled(three_copies, "update t set b", chain) == ("", "a")
  expect spoiled(three_copies, "insert into t (c)", chain) == ("a b", "a b")
  expect spoiled(three_copies, "update t set {each("a", "b", "c")}", [
    "b from a", "c from b", "a from c",
  ]) == ("", "")
  expect spoiled(three_copies, "update t set c", ["b from a", "a from b"]) == ("", "a b")
}

test "a column that the query names keeps its value, and passes that one on" {
  chain = ["b from a", "c from b"]
  expect spoiled(three_copies, "update t set a, b?", chain) == ("b c", "b c")
  expect spoiled(three_copies, "update t set a?, b", chain) == ("a", "a")
}

test "where an insert names no copy, triggers carry the oldest one's default or its null" {
  insert = "insert into t ()"
  with_default = "a filled default; b copy of a filled synced; c copy of a filled synced"
  expect spoiled(with_default, insert, ["b from a", "c from b"]) == ("", "")
  expect spoiled(with_default, insert, ["b from a"]) == ("c", "c")
  expect spoiled(with_default, "insert into t (c)", ["b from a"]) == ("b", "a b")

  // The default of a newer copy is carried nowhere.
  without = "a filled; b copy of a filled synced default; c copy of a filled synced"
  expect spoiled(without, insert, ["b from a"]) == ("a b c", "")
  expect spoiled(without, insert, ["a from b", "c from b"]) == ("a c", "b")
}

test "filling nulls completes the current copies that triggers reach, even past a stale one" {
  var t = with_triggers("a; b copy of a; c copy of a synced; d copy of a synced", [
    "b from a", "c from b", "a from d",
  ])
  t.run("backfill t.a")
  expect t.nulls.keys().sorted() == ["b", "d"]
  expect t.stale == Map.of_pairs([("b", Cause.from_the_start), ("d", Cause.filled_alone("a"))])
}

test "filling a column that has no nulls fires no trigger" {
  var t = with_triggers("a filled; b copy of a synced", ["b from a"])
  t.run("backfill t.a")
  expect t.nulls.keys() == ["b"]
}

test "a backfill from a source goes on through the triggers, and past that source" {
  var t = with_triggers("a; b copy of a; c copy of a filled; d copy of a", ["a from b", "c from a"])
  t.run("backfill t.b from a")
  expect t.stale.keys() == ["d"] and t.nulls["a"] == :from_the_start
  expect t.nulls["b"] == :nulls_in_source("a") and t.nulls["c"] == :nulls_in_source("a")
}

test "a backfill is refused if a trigger would carry its nulls into a required copy" {
  var t = with_triggers("a; b copy of a; c copy of a required", ["c from b"])
  expect t.run("backfill t.b from a") fails Refusal.has_nulls("a", :from_the_start)
  t.run("backfill t.a")
  t.run("backfill t.b from a")
  expect t.nulls.is_empty() and t.stale.is_empty()
}
