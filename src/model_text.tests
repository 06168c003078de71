// Writes the model's tables, versions and plans in the plan language. Each query and each step gets
// a line to itself.
import ./model { Action, Query, StartingColumn, Step }
import ./model_table { NewColumn, Trigger }

pub fn table_text(name: Text, columns: [StartingColumn]) -> Text {
  "table {name} \{ {columns.map(starting_column_text).join("; ")} }\n"
}

fn starting_column_text(declared: StartingColumn) -> Text {
  filled = if declared.is_filled { " filled" } else { "" }
  "{column_text(declared.column)}{filled}{if declared.is_synced { " synced" } else { "" }}"
}

fn column_text(column: NewColumn) -> Text {
  source = column.copy_of.map(other => " copy of {other}") else ""
  required = if column.is_required { " required" } else { "" }
  "{column.name}{source}{required}{if column.has_default { " default" } else { "" }}"
}

pub fn trigger_text(table_name: Text, trigger: Trigger) -> Text {
  "trigger {table_name}.{trigger.column} from {trigger.source}"
}

// `entries` has the version's own queries by their numbers, and none for each that it removes.
pub fn version_text(version: Int, base: Int?, entries: Map<Int, Query?>) -> Text {
  extends = base.map(other => " extends v{other}") else ""
  lines = entries.map((number, entry) => match entry {
    some(query) => "q{number}: {query_text(query)}\n"
    none => "remove q{number}\n"
  })

  "version v{version}{extends} \{\n{lines.join("")}}\n"
}

fn query_text(query: Query) -> Text {
  own = query.table_name
  reads = query.reads.map(
    read => marked(
      if read.table_name == own { read.column } else { "{read.table_name}.{read.column}" },
      read.is_nullable,
    )
  )
  writes = query.writes.map(write => marked(write.column, write.is_nullable)).join(", ")
  match query.verb {
    :select => {
      selected = reads.first_items(1)
      "select {selected.join(", ")} from {own}{where_clause(reads[selected.size..])}"
    }
    :insert => "insert into {own} ({writes})"
    :update => "update {own} set {writes}{where_clause(reads)}"
    :delete => "delete from {own}{where_clause(reads)}"
  }
}

fn where_clause(reads: [Text]) -> Text {
  if reads.is_empty() { "" } else { " where {reads.join(", ")}" }
}

fn marked(name: Text, is_nullable: Bool) -> Text {
  if is_nullable { "{name}?" } else { name }
}

pub fn plan_text(starting_versions: [Int], steps: [Step]) -> Text {
  from = starting_versions.map(version => "v{version}").join(", ")
  "plan from {from} \{\n{steps.map(step_text).join("")}}\n"
}

fn step_text(step: Step) -> Text {
  undo = step.undo.map(actions => " undo \{ {actions.map(action_text).join("; ")} }") else ""
  "{action_text(step.action)}{undo}\n"
}

fn action_text(action: Action) -> Text {
  :create(_, columns) = action else return action_title(action)
  "{action_title(action)} \{ {columns.map(column_text).join("; ")} }"
}

// This is how the report names an action, which leaves out a new table's columns.
pub fn action_title(action: Action) -> Text {
  match action {
    :set_live(version, true) => "deploy v{version}"
    :set_live(version, false) => "retire v{version}"
    :replace(outgoing, incoming) => "replace v{outgoing} with v{incoming}"
    :create(t, _) => "create table {t}"
    :drop(t) => "drop table {t}"
    :rename(t, new_name) => "rename table {t} to {new_name}"
    :alter(t, :add(column)) => "add column {t}.{column_text(column)}"
    :alter(t, :drop(name)) => "drop column {t}.{name}"
    :alter(t, :rename(name, new_name)) => "rename column {t}.{name} to {new_name}"
    :alter(t, :set_required(name, true)) => "require {t}.{name}"
    :alter(t, :set_required(name, false)) => "relax {t}.{name}"
    :alter(t, :set_default(name, true)) => "set default {t}.{name}"
    :alter(t, :set_default(name, false)) => "drop default {t}.{name}"
    :alter(t, :fill(name)) => "backfill {t}.{name}"
    :alter(t, :fill_from(name, source)) => "backfill {t}.{name} from {source}"
    :alter(t, :set_trigger(trigger, true)) => "create {trigger_text(t, trigger)}"
    :alter(t, :set_trigger(trigger, false)) => "drop {trigger_text(t, trigger)}"
  }
}
