// Keeps track of which columns of a table may have nulls, or may be stale, and why.

// Why a column may have nulls, or may be stale.
pub type Cause =
  | from_the_start
  | never_backfilled
  | writer(version: Text, query: Text)
  | nulls_in_source(source: Text)
  | filled_alone(other_copy: Text)

// The columns that are marked, by name. A table has one of these for nulls, and one for staleness.
pub type Marks = Map<Text, Cause>

// A column that's marked already keeps its first cause.
pub fn mark_all(edit marks: Marks, names: [Text], cause: Cause) {
  claim every name: Text {
    marks.has(name) == ((old marks).has(name) or names.has(name))
  }

  for name in names { _ = marks.get_or_insert(name, cause) }
}

pub fn unmark_all(edit marks: Marks, names: [Text]) {
  claim every name: Text {
    marks.has(name) == ((old marks).has(name) and not names.has(name))
  }

  for name in names { marks.swap_remove(name) }
}

pub fn set_cause(edit marks: Marks, name: Str, cause: Cause?) {
  if cause is some(known) { marks[name] = known } else { marks.swap_remove(name) }
}

pub fn move_cause(edit marks: Marks, name: Str, new_name: Str) {
  cause = marks.swap_remove(name)
  set_cause(edit marks, new_name, cause)
}
