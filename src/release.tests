import ./helpers { error_in, release_of }

test "declarations may come in any order, and the starting versions are at work already" {
  assembled = release_of(`
    plan from v1, v2 { retire v1 }
    version v1 { add: insert into t () }
    version v2 {}
    table t { a filled }
    `)
  expect assembled.start.live.keys() == ["v1", "v2"] and assembled.steps.size == 1
  expect assembled.start.schema["t"].nulls["a"] == :writer("v1", "add")
}

test "there has to be one plan, and a start that makes sense" {
  expect error_in(release_of, "") == "there's no plan in the input"
  expect error_in(release_of, "plan from a \{}\nplan from a \{}")
    == "in:2: there's a plan already, at in:1"
  expect error_in(release_of, `plan from a {}`) == "in:1: there's no version a"
  expect error_in(release_of, `version a {}; plan from a, a {}`) == "in:1: a is live already"
  expect error_in(release_of, `table t {}; table t {}`) == "in:1: the table t exists already"
  expect error_in(release_of, `table t { a; a }`) == "in:1: t.a exists already"
  expect error_in(release_of, `table t { a copy of b }`) == "in:1: there's no column t.b"
}

test "a starting trigger may come ahead of its table, and makes nothing complete" {
  text = `trigger t.b from a; plan from v {}; version v {}; table t { a required; b copy of a }`
  t = release_of(text).start.schema["t"]
  expect t.triggers["b"] == "a" and t.nulls.keys() == ["b"] and t.stale.keys() == ["b"]
}

test "a starting trigger that would be refused as a step is an error at its line" {
  start = "table t \{ a; b copy of a; c }; version v \{}; plan from v \{ add column t.d copy of a }"
  expect error_in(release_of, "{start}\ntrigger u.b from a") == "in:2: there's no table u"
  expect error_in(release_of, "{start}\ntrigger t.d from a") == "in:2: there's no column t.d"
  expect error_in(release_of, "{start}\ntrigger t.c from a")
    == "in:2: t.c isn't declared as a copy of a"
}

test "each link of a chain of synced copies has to be synced, whatever else is declared" {
  chain = "a; b copy of a required filled; c copy of b; d copy of c synced; e copy of d synced"
  expect error_in(release_of, "trigger t.c from a\ntable t \{ {chain} }")
    == "in:2: d can't be synced, since c isn't"
  expect error_in(release_of, `table t { a; c copy of b synced; b copy of a }`)
    == "in:1: there's no column t.b"
}
