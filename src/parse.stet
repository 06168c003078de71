// The grammar of the plan language, which README.md describes.
import ./reader { Reader }
import ./syntax {
  Action, Alteration, ColumnDeclaration, ColumnName, Location, Plan, Query, Read, Step,
  TableDeclaration, TriggerDeclaration, VersionDeclaration, VersionEntry, Write,
}

pub type Declaration =
  | starting_table(TableDeclaration)
  | starting_trigger(TriggerDeclaration)
  | version(VersionDeclaration)
  | plan(Plan)

pub fn parse(file: Str, text: Str) -> List<Declaration> {
  var reader = Reader.new(file, text)
  reader.whole_file(parse_declaration)
}

fn parse_declaration(edit reader: Reader) -> Declaration {
  if reader.eat("table") { return :starting_table(parse_table(edit reader)) }
  if reader.eat("trigger") { return :starting_trigger(parse_trigger(edit reader)) }
  if reader.eat("version") { return :version(parse_version(edit reader)) }
  if reader.eat("plan") { return :plan(parse_plan(edit reader)) }
  fail reader.unexpected("'table', 'trigger', 'version' or 'plan'")
}

fn parse_table(edit reader: Reader) -> TableDeclaration {
  at = reader.location()
  name = reader.name("table")
  TableDeclaration { name, columns: reader.block(parse_table_entry), at }
}

fn parse_table_entry(edit reader: Reader) -> ColumnDeclaration {
  column = parse_column(edit reader)

  // People who are used to SQL will write a type or a comma here, so say what's allowed.
  if not reader.is_at_statement_end() {
    fail reader.unexpected("'required', 'default', 'filled', 'copy of', 'synced' or a new line")
  }

  check_no_stray_attribute(reader.past_line_breaks())
  column
}

// `copy of C` isn't listed, since it can't be read as a column.
fn check_no_stray_attribute(next_line: Reader) {
  for word in ["required", "default", "filled", "synced"] {
    if next_line.is_at(word) {
      fail next_line.error(
        "'{word}' would start a new column: join it to the line above, or put ';' before it"
      )
    }
  }
}

fn parse_column(edit reader: Reader) -> ColumnDeclaration {
  var column = ColumnDeclaration { name: reader.name("column") }
  loop {
    if reader.eat("required") {
      column.is_required = true
    } else if reader.eat("default") {
      column.has_default = true
    } else if reader.eat("filled") {
      column.is_filled = true
    } else if column.copy_of is none and reader.eat("copy") {
      reader.demand("of")
      column.copy_of = reader.name("column")
    } else if reader.eat("synced") {
      column.is_synced = true
    } else {
      break
    }
  }

  if column.is_synced and column.copy_of is none { fail reader.error("only a copy can be synced") }
  column
}

fn parse_trigger(edit reader: Reader) -> TriggerDeclaration {
  at = reader.location()
  table_name = parse_table_prefix(edit reader)
  column = reader.name("column")
  reader.demand("from")
  TriggerDeclaration { table_name, column, source: reader.name("column"), at }
}

fn parse_version(edit reader: Reader) -> VersionDeclaration {
  at = reader.location()
  name = reader.version_name()
  base: Text? = if reader.eat("extends") { reader.version_name() } else { none }
  VersionDeclaration { name, base, entries: reader.block(parse_version_entry), at }
}

fn parse_version_entry(edit reader: Reader) -> VersionEntry {
  at = reader.location()
  name = reader.name("query")
  if reader.eat(":") { return :query(Frozen.of(parse_query(edit reader, name, at))) }
  if name == "remove" { return :remove(reader.name("query"), at) }
  fail reader.unexpected("':' after the query's name")
}

fn parse_query(edit reader: Reader, name: Str, at: Location) -> Query {
  if reader.eat("select") {
    has_columns = not reader.is_at("from") or reads_as_columns(reader)
    (table_name, reads) = parse_select(edit reader, has_columns)
    Query { name, verb: :select, table_name, reads, at }
  } else if reader.eat("insert") {
    reader.demand("into")
    table_name = reader.name("table")
    reader.demand("(")
    var writes = Map<Text, Write>()
    if not reader.eat(")") {
      writes = parse_writes(edit reader)
      reader.demand(")")
    }

    Query { name, verb: :insert, table_name, writes, at }
  } else if reader.eat("update") {
    table_name = reader.name("table")
    reader.demand("set")
    writes = parse_writes(edit reader)
    reads = as_reads(parse_where(edit reader), table_name)
    Query { name, verb: :update, table_name, reads, writes, at }
  } else if reader.eat("delete") {
    reader.demand("from")
    table_name = reader.name("table")
    reads = as_reads(parse_where(edit reader), table_name)
    Query { name, verb: :delete, table_name, reads, at }
  } else {
    fail reader.unexpected("'select', 'insert', 'update' or 'delete'")
  }
}

// Returns the table, and all that's read.
fn parse_select(edit reader: Reader, has_columns: Bool) -> (Text, List<Read>) {
  selected: List<Mention> = if has_columns { reader.list(parse_mention) } else { [] }
  reader.demand("from")
  table_name = reader.name("table")
  reads = as_reads(selected + parse_where(edit reader), table_name)
  (table_name, reads)
}

// Tells `select from, to from mail` from `select from mail`, which counts rows.
fn reads_as_columns(reader: Reader) -> Bool {
  var ahead = copy reader
  _ = parse_select(edit ahead, has_columns: true) catch _ { return false }
  ahead.is_at_statement_end()
}

// A read as it's written. Its table is the query's own unless it names another.
type Mention { table_name: Text?, column: Text, accepts_null: Bool }

fn parse_mention(edit reader: Reader) -> Mention {
  first = reader.name("column")
  if reader.eat(".") {
    column = reader.name("column")
    Mention { table_name: first, column, accepts_null: reader.eat("?") }
  } else {
    Mention { table_name: none, column: first, accepts_null: reader.eat("?") }
  }
}

fn as_reads(mentions: [Mention], own_table: Str) -> List<Read> {
  mentions.map(mention => Read {
    name: ColumnName { table_name: mention.table_name else own_table, column: mention.column },
    accepts_null: mention.accepts_null,
  })
}

fn parse_where(edit reader: Reader) -> List<Mention> {
  if reader.eat("where") { reader.list(parse_mention) } else { [] }
}

fn parse_writes(edit reader: Reader) -> Map<Text, Write> {
  var writes = Map<Text, Write>()
  for (column, write) in reader.list(parse_write) {
    if writes.put(column, write) is not none { fail reader.error("{column} is written twice") }
  }

  writes
}

fn parse_write(edit reader: Reader) -> (Text, Write) {
  column = reader.name("column")
  (column, if reader.eat("?") { :nullable } else { :not_null })
}

fn parse_plan(edit reader: Reader) -> Plan {
  at = reader.location()
  reader.demand("from")
  starting_versions = reader.list(Reader.version_name)
  Plan { starting_versions, steps: reader.block(parse_step), at }
}

fn parse_step(edit reader: Reader) -> Step {
  at = reader.location()
  action = parse_action(edit reader)
  Step { action, undo: if reader.eat("undo") { reader.block(parse_action) } else { none }, at }
}

fn parse_action(edit reader: Reader) -> Action {
  if reader.eat("deploy") { return :deploy(reader.version_name()) }
  if reader.eat("retire") { return :retire(reader.version_name()) }
  if reader.eat("replace") { return parse_replace(edit reader) }
  if reader.eat("create") { return parse_create(edit reader) }
  if reader.eat("add") { return parse_add(edit reader) }
  if reader.eat("drop") { return parse_drop(edit reader) }
  if reader.eat("rename") { return parse_rename(edit reader) }
  if reader.eat("backfill") { return parse_backfill(edit reader) }
  if reader.eat("require") {
    return parse_alter(edit reader, column => :make_required(column))
  }

  if reader.eat("relax") { return parse_alter(edit reader, column => :relax(column)) }
  if reader.eat("set") {
    reader.demand("default")
    return parse_alter(edit reader, column => :set_default(column))
  }

  fail reader.unexpected(
    "a step (deploy, retire, replace, create, add, drop, rename, backfill, require, relax or set)"
  )
}

fn parse_replace(edit reader: Reader) -> Action {
  outgoing = reader.version_name()
  reader.demand_before_version("with")
  :replace(outgoing, reader.version_name())
}

fn parse_create(edit reader: Reader) -> Action {
  if reader.eat("trigger") {
    trigger = parse_trigger(edit reader)
    return :alter(trigger.table_name, :create_trigger(trigger.column, trigger.source))
  }

  if not reader.eat("table") { fail reader.unexpected("'table' or 'trigger'") }
  declared = parse_table(edit reader)
  for column in declared.columns { check_new_column(column, declared.at) }
  :create_table(declared)
}

fn parse_add(edit reader: Reader) -> Action {
  reader.demand("column")
  table_name = parse_table_prefix(edit reader)
  column = parse_column(edit reader)
  check_new_column(column, reader.location())
  :alter(table_name, :add(column))
}

fn check_new_column(column: ColumnDeclaration, at: Location) {
  if column.is_filled or column.is_synced {
    fail syntax.InputError { at, message: "{column.name} is new, so it can't be filled or synced" }
  }
}

fn parse_drop(edit reader: Reader) -> Action {
  if reader.eat("table") { return :drop_table(reader.name("table")) }
  if reader.eat("column") { return parse_alter(edit reader, column => :drop(column)) }
  if reader.eat("default") {
    return parse_alter(edit reader, column => :drop_default(column))
  }

  if reader.eat("trigger") {
    trigger = parse_trigger(edit reader)
    return :alter(trigger.table_name, :drop_trigger(trigger.column, trigger.source))
  }

  fail reader.unexpected("'table', 'column', 'default' or 'trigger'")
}

fn parse_rename(edit reader: Reader) -> Action {
  if reader.eat("table") {
    name = reader.name("table")
    reader.demand("to")
    return :rename_table(name, reader.name("table"))
  }

  if not reader.eat("column") { fail reader.unexpected("'table' or 'column'") }
  table_name = parse_table_prefix(edit reader)
  column = reader.name("column")
  reader.demand("to")
  :alter(table_name, :rename(column, reader.name("column")))
}

fn parse_backfill(edit reader: Reader) -> Action {
  table_name = parse_table_prefix(edit reader)
  column = reader.name("column")
  if not reader.eat("from") { return :alter(table_name, :backfill(column)) }
  :alter(table_name, :backfill_from(column, reader.name("column")))
}

// Reads the rest of a step that has nothing left but `table.column`.
fn parse_alter(edit reader: Reader, alteration: fn(Text) -> Alteration) -> Action {
  table_name = parse_table_prefix(edit reader)
  :alter(table_name, alteration(reader.name("column")))
}

fn parse_table_prefix(edit reader: Reader) -> Text {
  table_name = reader.name("table")
  if not reader.eat(".") {
    fail reader.unexpected("'.' and a column of the table {table_name}")
  }

  table_name
}
