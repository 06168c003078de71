import ./helpers { declarations_of, error_in, query_of, step_of }
import ./samples { Dice }

test "a table's columns keep their attributes" {
  text = `
    # People who can sign in.
    table users {
      id required default  # from a sequence

      name filled; full_name copy of name synced
    }
    `
  [:starting_table(users)] = parse("in", text) else panic("expected one table")
  expect users.name == "users" and users.at.line == 2
  expect users.columns == [
    ColumnDeclaration { name: "id", is_required: true, has_default: true },
    ColumnDeclaration { name: "name", is_filled: true },
    ColumnDeclaration { name: "full_name", copy_of: "name", is_synced: true },
  ]
}

test "a keyword can name a table or a column" {
  [:starting_table(odd)] =
    parse("in", "table table \{ required;\ndefault default }") else panic("expected one table")
  expect odd.columns == [
    ColumnDeclaration { name: "required" },
    ColumnDeclaration { name: "default", has_default: true },
  ]
}

test "a file that was saved on Windows reads the same" {
  expect parse("in", "\u{feff}table t \{\r\n a\r\n}\r\n") == parse("in", "table t \{\n a\n}\n")
}

test "a mistake in a table is reported with its line" {
  expect error_in(declarations_of, "table t \{\n a int\n}")
    == "in:2: expected 'required', 'default', 'filled', 'copy of', 'synced' or a new line, "
      + "but found 'int'"
  expect error_in(declarations_of, `table t {} x`)
    == "in:1: expected the end of the line, but found 'x'"
  expect error_in(declarations_of, `table t { a`)
    == "in:1: expected '}', but found the end of the file"
  expect error_in(declarations_of, `table t { é }`)
    == "in:1: expected the name of a column, but found 'é'"
  expect error_in(declarations_of, "table\n")
    == "in:1: expected the name of a table, but found the end of the line"
  expect error_in(declarations_of, `table t { a } }`) == "in:1: this '}' closes nothing"
  expect error_in(declarations_of, `table t { a synced }`) == "in:1: only a copy can be synced"
}

fn read_of(table_name: Str, column: Str, accepts_null: Bool = false) -> Read {
  Read { name: ColumnName { table_name, column }, accepts_null }
}

test "a select reads what it selects and what it filters by, in any table" {
  query = query_of("select total,\n users.email? from orders where user_id")
  expect query.verb == :select and query.table_name == "orders" and query.writes.is_empty()
  expect query.reads
    == [read_of("orders", "total"), read_of("users", "email", true), read_of("orders", "user_id")]
  expect query_of("select from orders").reads.is_empty()
}

test "inserts, updates and deletes" {
  writes = Map<Text, Write>.of_pairs([("a", :not_null), ("b", :nullable)])
  insert = query_of("insert into t (a, b?)")
  expect insert.verb == :insert and insert.writes == writes
  expect query_of("insert into t ()").writes.is_empty()

  update = query_of("update t set a, b? where id")
  expect update.verb == :update and update.writes == writes and update.reads == [read_of("t", "id")]

  delete = query_of("delete from t where id")
  expect delete.verb == :delete and delete.reads == [read_of("t", "id")]
}

test "a version can extend another, and remove its queries" {
  [:version(version)] =
    parse("in", `version 2.0-rc1 extends 1.9 { remove old }`) else panic("expected one version")
  expect version.name == "2.0-rc1" and version.base == "1.9"
  expect version.entries is [:remove("old", _)]
}

test "a mistake in a query is reported with its line" {
  expect error_in(declarations_of, `version v { q: select * from t }`)
    == "in:1: expected the name of a column, but found '*'"
  expect error_in(declarations_of, `version v { select a from t }`)
    == "in:1: expected ':' after the query's name, but found 'a'"
  expect error_in(declarations_of, `version v { q: update t set a, a? }`)
    == "in:1: a is written twice"
}

test "a step is printed as it was written" {
  text = each(
    "deploy v2",
    "retire v1",
    "replace v1 with v2",
    "replace with-cache with 2.0-rc1",
    "drop table t",
    "rename table t to u",
    "add column t.a",
    "add column t.a copy of b required default",
    "drop column t.a",
    "rename column t.a to b",
    "require t.a",
    "relax t.a",
    "set default t.a",
    "drop default t.a",
    "backfill t.a",
    "backfill t.a from b",
    "create trigger t.a from b",
    "drop trigger t.a from b",
  )
  expect "{step_of(text).action}" == text
}

test "new tables and columns keep their attributes" {
  column = ColumnDeclaration { name: "b", has_default: true, copy_of: "a" }
  expect step_of("add column t.b copy of a default").action == :alter("t", :add(column))
  expect step_of(`create table t { a; b default copy of a }`).action is :create_table(declared)
    and declared.columns[1] == column
}

test "a step may say how it's undone" {
  expect step_of("deploy v2").undo is none
  expect step_of(`add column t.a undo {}`).undo is some([])
  expect step_of(`deploy v2 undo { retire v2; backfill t.a }`).undo
    is some([:retire("v2"), :alter("t", :backfill("a"))])
}

test "a mistake in a plan is reported with its line" {
  expect error_in(declarations_of, `plan { }`) == `in:1: expected 'from', but found '{'`
  expect error_in(declarations_of, `plan from v1, v2 { require a }`)
    == "in:1: expected '.' and a column of the table a, but found '}'"
  expect error_in(declarations_of, `plan from v1 { add column t.a filled }`)
    == "in:1: a is new, so it can't be filled or synced"
  expect error_in(declarations_of, `plan from v1 { drop trigger t.a }`)
    == "in:1: expected 'from', but found '}'"
}

test "a replace needs its with, and both versions" {
  for (rest, message) in [
    ("v1 v2", "'with', but found 'v2'"),
    ("v1", "'with', but found '}'"),
    ("with v2", "'with', but found 'v2'"),
    ("v1 with-cache", "'with', but found 'with-cache'"),
    ("v1 with", "the name of a version, but found '}'"),
  ] {
    expect error_in(declarations_of, "plan from v1 \{ replace {rest} }")
      == "in:1: expected {message}"
  }
}

test "a word that isn't in the language is never taken for one that is" {
  expect error_in(declarations_of, `version v { q: upsert into t (a) }`)
    == "in:1: expected 'select', 'insert', 'update' or 'delete', but found 'upsert'"
  expect error_in(declarations_of, `plan from v1 { deployed v2 }`)
    == "in:1: expected a step (deploy, retire, replace, create, add, drop, rename, backfill, "
      + "require, relax or set), but found 'deployed'"
  expect error_in(declarations_of, `plan from v1 { create index t.a }`)
    == "in:1: expected 'table' or 'trigger', but found 'index'"
  expect error_in(declarations_of, `plan from v1 { drop index t.a }`)
    == "in:1: expected 'table', 'column', 'default' or 'trigger', but found 'index'"
  expect error_in(declarations_of, `plan from v1 { rename t.a to b }`)
    == "in:1: expected 'table' or 'column', but found 't'"
}

test "a comment doesn't swallow the line after a carriage return" {
  [:plan(plan)] = parse("in", "plan from v1 \{\n# Unused.\rdrop column t.a\n}") else {
    panic("expected one plan")
  }

  expect plan.steps.map(step => "{step.at}: {step.action}") == ["in:3: drop column t.a"]
}

test "comments, blanks and the kind of line break change nothing, not even a line number" {
  var dice = Dice(each(0, 1), has_triggers: each(false, true))
  trailers = ["", " \t", "#", " # drop table t; } \{ é"]
  for _ in 0..200 {
    plain = dice.release().text
    var dressed = ""
    for line in plain.lines() {
      dressed += "{line}{trailers[dice.below(4)]}{["\n", "\r\n", "\r"][dice.below(3)]}"
    }

    expect (parse("in", dressed), dressed) == (parse("in", plain), dressed)
  }
}

test "a line break inside a statement is refused, so it can't change what the statement says" {
  var dice = Dice(each(0..4), has_triggers: true, has_replaces: true)
  breaks = ["\n", "\r\n", "\r", "\n\n  ", " # ;\n", "\n# ;\n"]
  for _ in 0..25 {
    text = dice.release().text
    for at, byte in text.bytes {
      if byte != ' ' { continue }
      is_allowed = text[at - 1] is '{' | ';' | ',' or text[at + 1] == '}'
      broken = "{text[..at]}{breaks[dice.below(breaks.size)]}{text[at + 1..]}"
      expect (error_in(declarations_of, broken) == "no error", broken) == (is_allowed, broken)
    }
  }
}

test "a select may begin with a column that's named from" {
  expect query_of("select from, to from mail").reads
    == [read_of("mail", "from"), read_of("mail", "to")]
  expect query_of("select from from mail").reads == [read_of("mail", "from")]
}

const keywords: List<Text> = `
  table version plan required default filled copy of synced extends remove select from insert into
  update set delete where undo deploy retire create add drop rename backfill require relax column to
  trigger replace with
  `.words()
  .map(word => "{word}")

test "any keyword can name a table or a column, wherever a query or a step has one" {
  t = each(keywords)
  for c in keywords {
    read = read_of(t, c)
    write = (c, Write.not_null)
    queries: List<(Text, List<Read>, List<(Text, Write)>)> = [
      ("select from {t}", [], []),
      ("select from {t} where {c}", [read], []),
      ("select {c} from {t}", [read], []),
      ("select {c}? from {t}", [read_of(t, c, true)], []),
      ("select {c} from {t} where {c}", [read, read], []),
      ("select {c}, {c} from {t}", [read, read], []),
      ("select {t}.{c} from {t}", [read], []),
      ("insert into {t} ({c})", [], [write]),
      ("update {t} set {c} where {c}", [read], [write]),
      ("delete from {t} where {c}", [read], []),
    ]
    for (text, reads, writes) in queries {
      query = query_of(text)
      expect (text, query.table_name, query.reads, query.writes.into_list())
        == (text, t, reads, writes)
    }

    steps = [
      "replace {t} with {c}",
      "rename table {t} to {c}",
      "add column {t}.{c} copy of {c} default",
      "rename column {t}.{c} to {c}",
      "drop default {t}.{c}",
      "backfill {t}.{c}",
      "backfill {t}.{c} from {c}",
      "create trigger {t}.{c} from {c}",
      "drop trigger {t}.{c} from {c}",
    ]
    for text in steps { expect "{step_of("{text} undo \{}").action}" == text }
  }
}
