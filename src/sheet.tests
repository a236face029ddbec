import ./samples { characters_where }

// The mistake that a reader finds, after its line. The line is 0 for the file as a whole.
pub fn problem_in<T>(reading: fn() -> T fails Problem) -> Text {
  _ = reading() catch e { return "{e.line else 0}: {e.message}" }
  "no problem"
}

fn sheet_in(bytes: [u8]) -> Sheet { read(bytes, whole => copy whole) }

expect whole_number("0") == 0
expect whole_number("1,200") == 1200
expect whole_number("１，２００") == 1200

expect whole_number(each("", "-1", "1.5", "1,20", ",200", "1200,000", "1 2", "9".repeat(20)))
  is none

test "a number has only digits and commas, of either width" {
  set_time_limit(120s)
  expect characters_where(c => whole_number("1{c}200") is not none)
    == ",0123456789，０１２３４５６７８９"
}

expect name_key("ﾊﾞｽ停Ａ") == name_key("バス停a")

test "a spreadsheet's mark, line endings and padding are dropped" {
  expect sheet_in("\u{feff},a,,\r\n,,,\r\n\u{3000}b ,\"1,200\",,\r\n") == Sheet {
    header: Row { line: 1, cells: ["", "a"] },
    rows: [Row { line: 3, cells: ["b", "1,200"] }],
  }
}

test "a file that can't be read as rows is refused" {
  expect sheet_in(",,\n") fails Problem { message: "the file is empty", .. }
  expect sheet_in("a,b\n1,\"2\n") fails Problem { line: some(2), .. }
  expect sheet_in("a,b\n1,2,000\n") fails Problem {
    line: some(2),
    message: "this row has more cells than the first row",
  }

  shift_jis: List<u8> = [0x96, 0xf0, 0x8f, 0xea]
  expect sheet_in(shift_jis) fails Problem {
    message: "this isn't UTF-8. Save it as \"CSV UTF-8\"",
    ..,
  }
}

test "a full row is refused if a number loses its quotes, whichever cells are blank" (
  filled: List<Bool>,
  column: u8,
) {
  var cells = filled.map(is_filled => Text(if is_filled { "7" } else { "" }))
  cells.insert(Int(column) % (cells.size + 1), `"1,200"`)
  text = cells.map(_ => Text("name")).join(",") + "\n" + cells.join(",")
  expect sheet_in(text).rows[0].cells.has("1,200")
  expect sheet_in(text.replace(`"`, "")) fails Problem { line: some(2), .. }
}

fn lone_quote_on(line: Int) -> Text {
  "{line}: a quote here may be a \"ditto\" mark, so write the text out"
}

test "every row is read, unless a quoted cell begins with a comma or a line break" (
  choices: List<List<u8>>,
) {
  pieces = ",\n\" \u{3000}a".char_list()
  var text = "name,note", line = 2, rows = List<Row>(), first_quote: Size? = none
  for note in choices.map(picks => picks.map(at => pieces[Int(at) % pieces.size].text()).join("")) {
    start = note.replace(" ", "").replace("\u{3000}", "")
    if first_quote is none and start.get(0) is some(',' | '\n') { first_quote = line }
    text.add("\nx,\"" + note.replace(`"`, `""`) + `"`)
    trimmed = unicode.trim(note)
    rows.push(Row { line, cells: if trimmed.is_empty() { ["x"] } else { ["x", trimmed] } })
    line += 1 + note.count("\n")
  }

  var seen = List<Row>()
  problem = problem_in(() => read(text, found => { seen = found.rows }))
  expect problem == if first_quote is some(at) { lone_quote_on(at) } else { "no problem" }
  expect seen == rows.filter(row => row.line < (first_quote else line))
}

test "a lone quote's line is its own, even if its row began on an earlier one" {
  expect problem_in(() => sheet_in("a,b\n\"x\ny\",\"\n")) == lone_quote_on(3)
}
