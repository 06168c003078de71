import sim
import ./helpers { error_in, versions_of }

test "a version inherits what it doesn't replace or remove, in whatever order they're declared" {
  found = versions_of(`
    version v3 extends v2 { remove a }
    version v1 { a: select from one; b: select from one }
    version v2 extends v1 { b: select from two; c: select from two }
    `)
  listed = ["v1", "v2", "v3"].map(
    name => found[name].queries
      .map(query => "{name}/{query.name}:{query.table_name}")
      .sorted()
      .join(" ")
  )
  expect listed == ["v1/a:one v1/b:one", "v2/a:one v2/b:two v2/c:two", "v3/b:two v3/c:two"]
}

test "versions that don't add up are refused" {
  expect error_in(versions_of, `version a {}; version a {}`) == "in:1: version a is declared twice"
  expect error_in(versions_of, `version a extends b {}`) == "in:1: there's no version b"
  expect error_in(versions_of, `version a extends b {}; version b extends a {}`)
    == "in:1: version a extends itself"
  expect error_in(versions_of, `version a { remove q }`) == "in:1: version a inherits no query q"
  expect error_in(versions_of, `version a { q: select from t; q: delete from t }`)
    == "in:1: version a names the query q twice"
}

// Returns the bytes that it takes to read 100 versions, each of which inherits 100 queries.
fn cost_of_history(query: Str) -> Int {
  queries = List.filled_by(100, number => "q{number}: {query}")
  heirs = List.filled_by(100, number => "version v{number + 1} extends v{number} \{}")
  first = "version v0 \{ {queries.join("; ")} }\n"
  cost_of(first + heirs.join("\n")) - cost_of(first)
}

fn cost_of(text: Str) -> Int {
  sim.bytes_allocated(() => { _ = versions_of(text) })
}

fn column_list(count: Int) -> Text { List.filled_by(count, number => "column{number}").join(", ") }

test "a long history of versions takes little memory" {
  expect cost_of_history("select {column_list(12)} from t where id") <= 3_000_000
}

test "what it costs to inherit a query doesn't depend on the query" {
  columns = column_list(each(2, 50))
  query = each(
    "select {columns} from t",
    "insert into t ({columns})",
    "update t set {columns} where {columns}",
    "delete from {"t".repeat(500)}",
  )
  expect cost_of_history(query) == cost_of_history("select from t")
}
