// The grammar of the plan language, which README.md describes.
import ./reader { Reader }
import ./syntax {
  ColumnDeclaration, ColumnName, Location, Query, Read, TableDeclaration, VersionDeclaration,
  VersionEntry, Write,
}

pub type Declaration = starting_table(TableDeclaration) | version(VersionDeclaration)

pub fn parse(file: Str, text: Str) -> List<Declaration> {
  var reader = Reader.new(file, text)
  reader.whole_file(parse_declaration)
}

fn parse_declaration(edit reader: Reader) -> Declaration {
  if reader.eat("table") { return :starting_table(parse_table(edit reader)) }
  if reader.eat("version") { return :version(parse_version(edit reader)) }
  fail reader.unexpected("'table' or 'version'")
}

fn parse_table(edit reader: Reader) -> TableDeclaration {
  at = reader.location()
  name = reader.name("table")
  TableDeclaration { name, columns: reader.block(parse_column), at }
}

fn parse_column(edit reader: Reader) -> ColumnDeclaration {
  var column = ColumnDeclaration { name: reader.name("column") }
  loop {
    if reader.eat("required") {
      column.is_required = true
    } else if reader.eat("default") {
      column.has_default = true
    } else if reader.eat("filled") {
      column.is_filled = true
    } else if column.copy_of is none and reader.eat("copy") {
      reader.demand("of")
      column.copy_of = reader.name("column")
    } else if reader.eat("synced") {
      column.is_synced = true
    } else {
      break
    }
  }

  if column.is_synced and column.copy_of is none { fail reader.error("only a copy can be synced") }
  column
}

fn parse_version(edit reader: Reader) -> VersionDeclaration {
  at = reader.location()
  name = reader.version_name()
  base: Text? = if reader.eat("extends") { reader.version_name() } else { none }
  VersionDeclaration { name, base, entries: reader.block(parse_version_entry), at }
}

fn parse_version_entry(edit reader: Reader) -> VersionEntry {
  at = reader.location()
  name = reader.name("query")
  if reader.eat(":") { return :query(parse_query(edit reader, name, at)) }
  if name == "remove" { return :remove(reader.name("query"), at) }
  fail reader.unexpected("':' after the query's name")
}

fn parse_query(edit reader: Reader, name: Str, at: Location) -> Query {
  if reader.eat("select") {
    var selected = List<Mention>()
    if not reader.eat("from") {
      selected = reader.list(parse_mention)
      reader.demand("from")
    }

    table_name = reader.name("table")
    reads = as_reads(selected + parse_where(edit reader), table_name)
    Query { name, verb: :select, table_name, reads, at }
  } else if reader.eat("insert") {
    reader.demand("into")
    table_name = reader.name("table")
    reader.demand("(")
    var writes = List<Write>()
    if not reader.eat(")") {
      writes = parse_writes(edit reader)
      reader.demand(")")
    }

    Query { name, verb: :insert, table_name, writes, at }
  } else if reader.eat("update") {
    table_name = reader.name("table")
    reader.demand("set")
    writes = parse_writes(edit reader)
    reads = as_reads(parse_where(edit reader), table_name)
    Query { name, verb: :update, table_name, reads, writes, at }
  } else if reader.eat("delete") {
    reader.demand("from")
    table_name = reader.name("table")
    reads = as_reads(parse_where(edit reader), table_name)
    Query { name, verb: :delete, table_name, reads, at }
  } else {
    fail reader.unexpected("'select', 'insert', 'update' or 'delete'")
  }
}

// A read as it's written. Its table is the query's own unless it names another.
type Mention { table_name: Text?, column: Text, accepts_null: Bool }

fn parse_mention(edit reader: Reader) -> Mention {
  first = reader.name("column")
  if reader.eat(".") {
    column = reader.name("column")
    Mention { table_name: first, column, accepts_null: reader.eat("?") }
  } else {
    Mention { table_name: none, column: first, accepts_null: reader.eat("?") }
  }
}

fn as_reads(mentions: [Mention], own_table: Str) -> List<Read> {
  mentions.map(mention => Read {
    name: ColumnName { table_name: mention.table_name else own_table, column: mention.column },
    accepts_null: mention.accepts_null,
  })
}

fn parse_where(edit reader: Reader) -> List<Mention> {
  if reader.eat("where") { reader.list(parse_mention) } else { [] }
}

fn parse_writes(edit reader: Reader) -> List<Write> {
  writes = reader.list(parse_write)
  var seen = Set<Text>()
  for write in writes {
    if not seen.add(write.column) { fail reader.error("{write.column} is written twice") }
  }

  writes
}

fn parse_write(edit reader: Reader) -> Write {
  column = reader.name("column")
  Write { column, may_be_null: reader.eat("?") }
}
