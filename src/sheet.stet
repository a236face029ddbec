// Reads the cells of a CSV file as someone at a village office would have typed them.
import csv
import unicode

// A mistake in a file. It has no line if it's about the file as a whole.
pub data Problem { line: Size? = none, message: Text }

pub data Row { line: Size, cells: List<Text> }

// Each cell is trimmed, and the blank rows and trailing blank cells that spreadsheets add are left
// out.
pub data Sheet { header: Row, rows: List<Row> }

// A cell past the end of the row is blank.
pub fn Row.cell(self, column: Size) -> Str {
  if column < @cells.size { @cells[column] } else { "" }
}

pub fn Row.problem(self, message: Str) -> Problem { Problem { line: @line, message } }

// Passes a file's sheet to `read_rows`, and returns its answer. A file with a lone quote always
// fails, but `read_rows` first gets the rows above the quote, so that a mistake in them is the one
// that's reported.
pub fn read<T: Owned>(bytes: [u8], read_rows: fn(Sheet) -> T fails Problem) -> T {
  text = bytes.utf8() else fail Problem { message: "this isn't UTF-8. Save it as \"CSV UTF-8\"" }
  if find_lone_quote(text) is some(quote) {
    // The cells before it in its own row have to be CSV, but aren't enough to make a row.
    var above = filled_rows(text[..quote.cell_start])
    row_line = line_at(text, quote.row_start)
    above.retain(row => row.line < row_line)
    if not above.is_empty() { _ = read_rows(Sheet.of(above)) }
    fail Problem {
      line: line_at(text, quote.cell_start),
      message: `a quote here may be a "ditto" mark, so write the text out`,
    }
  }

  read_rows(Sheet.of(filled_rows(text)))
}

// The sheet of a whole file, for the readers' claims.
pub spec fn contents(bytes: [u8]) -> Sheet? {
  text = try bytes.utf8()
  if filled_rows(text) returns rows and Sheet.of(rows) returns whole { whole } else { none }
}

pub spec fn has_lone_quote(bytes: [u8]) -> Bool {
  bytes.utf8() is some(text) and find_lone_quote(text) is not none
}

fn Sheet.of(take rows: List<Row>) -> Sheet {
  if rows.is_empty() { fail Problem { message: "the file is empty" } }
  header = rows.remove(0)

  // An unquoted 1,200 moves the rest of its row along, so even an extra cell that's blank counts.
  if rows.first_where(row => row.is_wider_than(header)) is some(row) {
    fail row.problem("this row has more cells than the first row")
  }

  Sheet { header: header.unpadded(), rows: rows.map(row => row.unpadded()) }
}

// A quote that may have been typed by itself, for "the same as above". CSV would take it to open a
// cell, which swallows every row up to the next quote. The fields are positions in the text.
type LoneQuote { row_start: Size, cell_start: Size }

fn find_lone_quote(text: Str) -> LoneQuote? {
  var cell_start = text.size - text.trim_prefix("\u{feff}").size, row_start = 0, is_quoted = false
  for at, byte in text.bytes {
    if at == cell_start and starts_with_lone_quote(text[at..]) {
      return LoneQuote { row_start, cell_start }
    }

    if byte == '"' { is_quoted = not is_quoted }
    if byte is ',' | '\n' and not is_quoted {
      cell_start = at + 1
      if byte == '\n' { row_start = cell_start }
    }
  }

  none
}

// Whether there's a quote, and then a comma or the end of the line, apart from spaces.
fn starts_with_lone_quote(text: Str) -> Bool {
  after_spaces(text).strip_prefix(`"`) is some(rest)
    and after_spaces(rest).get(0) is none | some(',' | '\r' | '\n')
}

fn after_spaces(text: Str) -> Str {
  unicode.split_prefix_where(text, c => c.is_space() and c is not '\r' | '\n').1
}

fn line_at(text: Str, at: Size) -> Size { text[..at].count("\n") + 1 }

fn filled_rows(text: Str) -> List<Row> {
  var reader = csv.reader(text, ','), rows = List<Row>()
  while next_row(edit reader) {
    row = Row { line: reader.line, cells: reader.row.map(cell => copy unicode.trim(cell)) }
    if row.filled_size() > 0 { rows.push(row) }
  }

  rows
}

fn next_row(edit reader: csv.Reader) -> Bool {
  reader.next() catch e { fail Problem { line: e.line, message: "{e.kind.message()}" } }
}

// How many cells there are, up to the last one that isn't blank.
fn Row.filled_size(self) -> Size {
  if @cells.find_last_where(cell => not cell.is_empty()) is some(last) { last + 1 } else { 0 }
}

fn Row.unpadded(self) -> Row { Row { line: @line, cells: @cells[..@filled_size()] } }

fn Row.is_wider_than(self, other: Row) -> Bool {
  @cells.size > other.cells.size or @filled_size() > other.filled_size()
}

pub fn column(header: Row, name: Str) -> Size {
  optional_column(header, name) else fail header.problem("no column is called \"{name}\"")
}

pub fn optional_column(header: Row, name: Str) -> Size? {
  keys = header.cells.map(cell => name_key(cell))
  if keys.count(key => key == name) > 1 { fail header.problem("two columns are called \"{name}\"") }
  keys.find_where(key => key == name)
}

// Two names are the same if their keys are. Case and the width of characters don't count.
pub fn name_key(name: Str) -> Text { unicode.name_key(unicode.nfkc(name)) }

const marks_for_nothing: List<Text> = ["", "-", "‐", "–", "—", "―", "−", "ー"]

pub fn is_blank_or_dash(cell: Str) -> Bool { marks_for_nothing.has(unicode.nfkc(cell)) }

// Makes full-width characters narrow. NFKC on the whole cell would also make a digit of a
// footnote's mark, such as ① or ².
pub fn narrowed(cell: Str) -> Text {
  var narrow = ""
  for c in cell.chars {
    if c is '！'..='～' | '￥' { narrow.add(unicode.nfkc(c.text())) } else { narrow.push_char(c) }
  }

  narrow
}

// Reads a number such as 1200, 1,200 or １２００.
pub fn whole_number(cell: Str) -> Int? {
  plain = narrowed(cell)
  groups = plain.split(',').list()
  is_grouped = 1 <= groups[0].size <= 3 and groups[1..].all(group => group.size == 3)
  if groups.size > 1 and not is_grouped { return none }
  groups.join("").parse_digits(10)
}
