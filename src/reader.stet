// Reads the words, lists and blocks of the plan language. A statement ends at a line break or a
// semicolon, and `#` starts a comment.
import scan
import ./syntax { InputError, Location }

const blanks = ascii_set(" \t")
const line_breaks = ascii_set("\r\n")
const name_bytes = ascii_set_where(c => c is 'a'..='z' | 'A'..='Z' | '0'..='9' | '_')
const version_bytes = ascii_set_where(c => name_bytes.has(c) or c is '.' | '-')

// Between calls, the scanner is always past any blanks and comment.
pub type Reader { scanner: scan.Scanner, file: Str, line: Int }

pub fn Reader.new(file: Str, text: Str) -> Reader {
  var reader = Reader { scanner: scan.new(text.trim_prefix("\u{feff}")), file, line: 1 }
  reader.skip_blanks()
  reader
}

pub fn Reader.location(self) -> Location { Location { file: @file, line: @line } }

pub fn Reader.error(self, message: Str) -> InputError { InputError { at: @location(), message } }

pub fn Reader.unexpected(self, wanted: Str) -> InputError {
  word = @next_word()
  found: Text = match @scanner.peek() {
    none => "the end of the file"
    some('\r' | '\n') => "the end of the line"
    some(char) => if word.is_empty() { "'{char}'" } else { "'{word}'" }
  }

  @error("expected {wanted}, but found {found}")
}

pub fn Reader.is_at(self, keyword: Str) -> Bool { @next_word() == keyword }

// Looks ahead, past any comments and blank lines, but not past a semicolon.
pub fn Reader.past_line_breaks(self) -> Reader {
  var ahead = copy self
  while ahead.eat_line_break() {}
  ahead
}

// Consumes a keyword or a punctuation mark if it comes next.
pub fn Reader.eat(edit self, token: Str) -> Bool {
  word = @next_word()
  if not word.is_empty() and word != token { return false }
  if not @scanner.eat(token) { return false }
  @skip_blanks()
  true
}

pub fn Reader.demand(edit self, token: Str) {
  if not @eat(token) { fail @unexpected("'{token}'") }
}

// Unlike demand, this doesn't take the keyword from the front of a version such as `with-cache`.
pub fn Reader.demand_before_version(edit self, keyword: Str) {
  word = @scanner.rest[..@scanner.rest.skip(0, version_bytes)]
  if not word.is_empty() and word != keyword {
    fail @error("expected '{keyword}', but found '{word}'")
  }

  @demand(keyword)
}

// `kind` says what is being named, as in "table".
pub fn Reader.name(edit self, kind: Str) -> Text { @word(name_bytes, kind) }

pub fn Reader.version_name(edit self) -> Text { @word(version_bytes, "version") }

// Reads one or more items with commas between them. A line may break after a comma.
pub fn Reader.list<T: Owned>(edit self, item: fn(edit Reader) -> T fails InputError) -> List<T> {
  var items = List<T>()
  loop {
    items.push(item(edit self))
    if not @eat(",") { return items }
    while @eat_line_break() {}
  }
}

// Reads the statements between a pair of braces.
pub fn Reader.block<T: Owned>(
  edit self,
  statement: fn(edit Reader) -> T fails InputError,
) -> List<T> {
  @demand("\{")
  items = @statements(statement)
  @demand("}")
  items
}

// Reads statements up to the end of the file.
pub fn Reader.whole_file<T: Owned>(
  edit self,
  statement: fn(edit Reader) -> T fails InputError,
) -> List<T> {
  items = @statements(statement)
  if not @scanner.is_at_end() { fail @error("this '}' closes nothing") }
  items
}

pub fn Reader.is_at_statement_end(self) -> Bool {
  @is_at_block_end() or @scanner.peek() is some('\r' | '\n' | ';')
}

fn Reader.is_at_block_end(self) -> Bool { @scanner.peek() is none | some('}') }

fn Reader.statements<T: Owned>(
  edit self,
  statement: fn(edit Reader) -> T fails InputError,
) -> List<T> {
  var items = List<T>()
  loop {
    while @eat_line_break() or @eat(";") {}
    if @is_at_block_end() { return items }
    items.push(statement(edit self))
    if not @is_at_statement_end() { fail @unexpected("the end of the line") }
  }
}

fn Reader.next_word(self) -> Str { @scanner.rest[..@scanner.rest.skip(0, name_bytes)] }

fn Reader.word(edit self, allowed: AsciiSet, kind: Str) -> Text {
  word: Text = @scanner.eat_while(allowed)
  if word.is_empty() { fail @unexpected("the name of a {kind}") }
  @skip_blanks()
  word
}

fn Reader.eat_line_break(edit self) -> Bool {
  if not (@eat("\r\n") or @eat("\r") or @eat("\n")) { return false }
  @line += 1
  true
}

fn Reader.skip_blanks(edit self) {
  @scanner.skip_while(blanks)
  if @scanner.eat("#") { _ = @scanner.eat_until_one_of(line_breaks) }
}
