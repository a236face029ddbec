// Reads the cells of a CSV file as someone at a village office would have typed them.
import csv
import unicode

// A mistake in a file. It has no line if it's about the file as a whole.
pub data Problem { line: Size? = none, message: Text }

pub data Row { line: Size, cells: List<Text> }

// The rows stop short at a quote that may be a ditto mark. A reader looks for its own mistakes in
// them, which come earlier in the file, and then has to call `check_is_whole`.
pub data Sheet { header: Row, rows: List<Row>, ditto: Problem? = none }

pub fn Sheet.check_is_whole(self) {
  if @ditto is some(problem) { fail problem }
}

// A cell past the end of the row is blank.
pub fn Row.cell(self, column: Size) -> Str {
  if column < @cells.size { @cells[column] } else { "" }
}

pub fn Row.problem(self, message: Str) -> Problem { Problem { line: @line, message } }

// Trims each cell, and leaves out the blank rows and trailing blank cells that spreadsheets add.
pub fn read(bytes: [u8]) -> Sheet {
  text = bytes.utf8() else fail Problem { message: "this isn't UTF-8. Save it as \"CSV UTF-8\"" }
  var (rows, ditto) = rows_before_ditto(text) catch e {
    fail Problem { line: e.line, message: "{e.kind.message()}" }
  }

  if rows.is_empty() { fail ditto else Problem { message: "the file is empty" } }
  header = rows.remove(0)

  // An unquoted 1,200 moves the rest of its row along, so even an extra cell that's blank counts.
  if rows.first_where(row => row.is_wider_than(header)) is some(row) {
    fail row.problem("this row has more cells than the first row")
  }

  Sheet { header: header.unpadded(), rows: rows.map(row => row.unpadded()), ditto }
}

// CSV takes a quote that's typed for "the same as above" to open a cell, which swallows every row
// up to the next one. So reading stops at the row that has one.
fn rows_before_ditto(text: Str) -> (List<Row>, Problem?) {
  at = find_ditto_cell(text) else return (filled_rows(text), none)

  // The word stands in for the quote, so that the row to drop is there even if it starts with it.
  var rows = filled_rows(text[..at] + "ditto")
  _ = rows.pop()
  message = `a quote here may be a "ditto" mark, so write the text out`
  (rows, Problem { line: text[..at].count("\n") + 1, message })
}

fn find_ditto_cell(text: Str) -> Size? {
  var cell_start = text.size - text.trim_prefix("\u{feff}").size, is_quoted = false
  for at, byte in text.bytes {
    if at == cell_start and starts_with_ditto(text[at..]) { return at }
    if byte == '"' { is_quoted = not is_quoted }
    if byte is ',' | '\n' and not is_quoted { cell_start = at + 1 }
  }

  none
}

// Whether there's a quote, and then a comma or the end of the line, apart from spaces.
fn starts_with_ditto(text: Str) -> Bool {
  after_spaces(text).strip_prefix(`"`) is some(rest)
    and after_spaces(rest).get(0) is none | some(',' | '\r' | '\n')
}

fn after_spaces(text: Str) -> Str {
  unicode.split_prefix_where(text, c => c.is_space() and c is not '\r' | '\n').1
}

fn filled_rows(text: Str) -> List<Row> {
  var reader = csv.reader(text, ','), rows = List<Row>()
  while reader.next() {
    row = Row { line: reader.line, cells: reader.row.map(cell => copy unicode.trim(cell)) }
    if row.filled_size() > 0 { rows.push(row) }
  }

  rows
}

// How many cells there are, up to the last one that isn't blank.
fn Row.filled_size(self) -> Size {
  if @cells.find_last_where(cell => not cell.is_empty()) is some(last) { last + 1 } else { 0 }
}

fn Row.unpadded(self) -> Row { Row { line: @line, cells: @cells[..@filled_size()] } }

fn Row.is_wider_than(self, other: Row) -> Bool {
  @cells.size > other.cells.size or @filled_size() > other.filled_size()
}

pub fn column(header: Row, name: Str) -> Size {
  optional_column(header, name) else fail header.problem("no column is called \"{name}\"")
}

pub fn optional_column(header: Row, name: Str) -> Size? {
  keys = header.cells.map(cell => name_key(cell))
  if keys.count(key => key == name) > 1 { fail header.problem("two columns are called \"{name}\"") }
  keys.find_where(key => key == name)
}

// Two names are the same if their keys are. Case and the width of characters don't count.
pub fn name_key(name: Str) -> Text { unicode.name_key(unicode.nfkc(name)) }

const marks_for_nothing: List<Text> = ["", "-", "‐", "–", "—", "―", "−", "ー"]

pub fn is_blank_or_dash(cell: Str) -> Bool { marks_for_nothing.has(unicode.nfkc(cell)) }

// Makes full-width characters narrow. NFKC on the whole cell would also make a digit of a
// footnote's mark, such as ① or ².
pub fn narrowed(cell: Str) -> Text {
  var narrow = ""
  for c in cell.chars {
    if c is '！'..='～' | '￥' { narrow.add(unicode.nfkc(c.text())) } else { narrow.push_char(c) }
  }

  narrow
}

// Reads a number such as 1200, 1,200 or １２００.
pub fn whole_number(cell: Str) -> Int? {
  plain = narrowed(cell)
  groups = plain.split(',').list()
  is_grouped = 1 <= groups[0].size <= 3 and groups[1..].all(group => group.size == 3)
  if groups.size > 1 and not is_grouped { return none }
  groups.join("").parse_digits(10)
}
