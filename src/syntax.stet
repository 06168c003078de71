// What the engineers write: tables, versions and a plan.

pub data Location { file: Text, line: Int }

pub Location is Shown {
  fn text(self) -> Text { "{@file}:{@line}" }
}

// A mistake that keeps the input from being checked at all.
pub data InputError { at: Location?, message: Text }

pub InputError is Shown {
  fn text(self) -> Text {
    if @at is some(at) { "{at}: {@message}" } else { @message }
  }
}

pub data ColumnDeclaration {
  name: Text,
  is_required: Bool = false,
  has_default: Bool = false,
  copy_of: Text? = none,
  // These two describe the rows that are there already, so only a starting table can have them.
  is_filled: Bool = false,
  is_synced: Bool = false,
}

pub ColumnDeclaration is Shown {
  fn text(self) -> Text {
    var text = copy @name
    if @copy_of is some(source) { text += " copy of {source}" }
    if @is_synced { text += " synced" }
    if @is_required { text += " required" }
    if @has_default { text += " default" }
    if @is_filled { text += " filled" }
    text
  }
}

pub data TableDeclaration { name: Text, columns: List<ColumnDeclaration>, at: Location }

// What's written to `source` is copied to `column`.
pub data TriggerDeclaration { table_name: Text, column: Text, source: Text, at: Location }

pub data ColumnName { table_name: Text, column: Text }

pub ColumnName is Shown {
  fn text(self) -> Text { "{@table_name}.{@column}" }
}

pub type Verb = select | insert | update | delete

// Unless a read accepts null, the code behind it counts on a value in every row.
pub data Read { name: ColumnName, accepts_null: Bool }

// What a query writes to a column. It's `nullable` where the column has a `?`.
pub type Write = not_null | nullable

// A query may read any table, and writes only the one that it names.
pub data Query {
  name: Text,
  verb: Verb,
  table_name: Text,
  reads: List<Read> = [],
  writes: Map<Text, Write> = Map(),  // For each column that it writes, not counting triggers.
  at: Location,
}

pub fn Query.writes_to(self, column: Str) -> Bool { @writes.has(column) }

pub fn Query.may_write_null_to(self, column: Str) -> Bool { @writes.get(column) is some(:nullable) }

// A version has its base's queries, except those that it removes or declares again.
pub data VersionDeclaration { name: Text, base: Text?, entries: List<VersionEntry>, at: Location }
pub type VersionEntry = query(Frozen<Query>) | remove(name: Text, at: Location)

pub data Plan { starting_versions: List<Text>, steps: List<Step>, at: Location }

// `undo` is none where the plan leaves it to the checker to reverse the step.
pub data Step { action: Action, undo: List<Action>?, at: Location }

pub type Action =
  | deploy(version: Text)
  | retire(version: Text)
  | replace(outgoing: Text, incoming: Text)
  | create_table(TableDeclaration)
  | drop_table(table_name: Text)
  | rename_table(table_name: Text, new_name: Text)
  | alter(table_name: Text, Alteration)

pub type Alteration =
  | add(ColumnDeclaration)
  | drop(column: Text)
  | rename(column: Text, new_name: Text)
  | make_required(column: Text)
  | relax(column: Text)
  | set_default(column: Text)
  | drop_default(column: Text)
  | backfill(column: Text)
  | backfill_from(column: Text, source: Text)
  | create_trigger(column: Text, source: Text)
  | drop_trigger(column: Text, source: Text)

pub Action is Shown {
  fn text(self) -> Text {
    match self {
      :deploy(version) => "deploy {version}"
      :retire(version) => "retire {version}"
      :replace(outgoing, incoming) => "replace {outgoing} with {incoming}"
      :create_table(declared) => "create table {declared.name}"
      :drop_table(name) => "drop table {name}"
      :rename_table(name, new_name) => "rename table {name} to {new_name}"
      :alter(name, :add(declared)) => "add column {name}.{declared}"
      :alter(name, :drop(column)) => "drop column {name}.{column}"
      :alter(name, :rename(column, new_name)) => "rename column {name}.{column} to {new_name}"
      :alter(name, :make_required(column)) => "require {name}.{column}"
      :alter(name, :relax(column)) => "relax {name}.{column}"
      :alter(name, :set_default(column)) => "set default {name}.{column}"
      :alter(name, :drop_default(column)) => "drop default {name}.{column}"
      :alter(name, :backfill(column)) => "backfill {name}.{column}"
      :alter(name, :backfill_from(column, source)) => "backfill {name}.{column} from {source}"
      :alter(name, :create_trigger(column, source)) =>
        "create trigger {name}.{column} from {source}"
      :alter(name, :drop_trigger(column, source)) => "drop trigger {name}.{column} from {source}"
    }
  }
}
