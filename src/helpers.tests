// Lets tests write their inputs in the plan language.
import ./parse { Declaration, parse }
import ./release { Release, assemble }
import ./syntax { InputError, Query, Step }
import ./tables { Table }
import ./versions { Versions, resolve }

// Returns the message with which `read` refuses the text, or "no error".
pub fn error_in<T: Owned>(read: fn(Str) -> T fails InputError, text: Str) -> Text {
  _ = read(text) catch e { return "{e}" }
  "no error"
}

pub fn declarations_of(text: Str) -> List<Declaration> { parse("in", text) }

pub fn release_of(text: Str) -> Release { assemble(declarations_of(text)) }

pub fn query_of(text: Str) -> Query {
  [:version(version)] = parse("in", "version v \{ q: {text} }") else panic("expected one version")
  [:query(query)] = version.entries else panic("expected one query")
  query
}

pub fn step_of(text: Str) -> Step {
  [:plan(plan)] = parse("in", "plan from v1 \{ {text} }") else panic("expected one plan")
  [step] = plan.steps else panic("expected one step")
  step
}

pub fn table_of(columns: Str) -> Table {
  [:starting_table(declared)] = parse("in", "table t \{ {columns} }") else {
    panic("expected one table")
  }

  Table.existing(0, declared.columns)
}

pub fn versions_of(text: Str) -> Versions {
  resolve(parse("in", text)
    .filter_map(item => if item is :version(declared) { declared } else { none }))
}
