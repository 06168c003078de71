fn error_in(text: Str) -> Text {
  _ = parse("in", text) catch e { return "{e}" }
  "no error"
}

test "a table's columns keep their attributes" {
  text = `
    # People who can sign in.
    table users {
      id required default  # from a sequence

      name filled; full_name copy of name synced
    }
    `
  [:starting_table(users)] = parse("in", text) else panic("expected one table")
  expect users.name == "users" and users.at.line == 2
  expect users.columns == [
    ColumnDeclaration { name: "id", is_required: true, has_default: true },
    ColumnDeclaration { name: "name", is_filled: true },
    ColumnDeclaration { name: "full_name", copy_of: "name", is_synced: true },
  ]
}

test "a keyword can name a table or a column" {
  [:starting_table(odd)] =
    parse("in", "table table \{ required\ndefault default }") else panic("expected one table")
  expect odd.columns == [
    ColumnDeclaration { name: "required" },
    ColumnDeclaration { name: "default", has_default: true },
  ]
}

test "a file that was saved on Windows reads the same" {
  expect parse("in", "\u{feff}table t \{\r\n a\r\n}\r\n") == parse("in", "table t \{\n a\n}\n")
}

test "a mistake in a table is reported with its line" {
  expect error_in("table t \{\n a int\n}") == "in:2: expected the end of the line, but found 'int'"
  expect error_in(`table t { a`) == "in:1: expected '}', but found the end of the file"
  expect error_in(`table t { é }`) == "in:1: expected the name of a column, but found 'é'"
  expect error_in("table\n") == "in:1: expected the name of a table, but found the end of the line"
  expect error_in(`table t { a } }`) == "in:1: this '}' closes nothing"
  expect error_in(`table t { a synced }`) == "in:1: only a copy can be synced"
}
