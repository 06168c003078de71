// The grammar of the plan language, which README.md describes.
import ./reader { Reader }
import ./syntax { ColumnDeclaration, TableDeclaration }

pub type Declaration = starting_table(TableDeclaration)

pub fn parse(file: Str, text: Str) -> List<Declaration> {
  var reader = Reader.new(file, text)
  reader.whole_file(parse_declaration)
}

fn parse_declaration(edit reader: Reader) -> Declaration {
  if reader.eat("table") { return :starting_table(parse_table(edit reader)) }
  fail reader.unexpected("'table'")
}

fn parse_table(edit reader: Reader) -> TableDeclaration {
  at = reader.location()
  name = reader.name("table")
  TableDeclaration { name, columns: reader.block(parse_column), at }
}

fn parse_column(edit reader: Reader) -> ColumnDeclaration {
  var column = ColumnDeclaration { name: reader.name("column") }
  loop {
    if reader.eat("required") {
      column.is_required = true
    } else if reader.eat("default") {
      column.has_default = true
    } else if reader.eat("filled") {
      column.is_filled = true
    } else if column.copy_of is none and reader.eat("copy") {
      reader.demand("of")
      column.copy_of = reader.name("column")
    } else if reader.eat("synced") {
      column.is_synced = true
    } else {
      break
    }
  }

  if column.is_synced and column.copy_of is none { fail reader.error("only a copy can be synced") }
  column
}
