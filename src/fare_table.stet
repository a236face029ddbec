// Reads the old fare table: a grid with the stops along the top and down the side.
import ./sheet { Problem, Row, Sheet }
import ./village { Journey, Stop, Yen, max_fare }

// A dash is `:blank`. The word "free" and the number 0 are the same fare, but only 0 can be filler.
type Cell = blank | free | yen(Yen)

fn Cell.fare(self) -> Yen? {
  match self {
    :blank => none
    :free => 0
    :yen(fare) => fare
  }
}

data FareRow { line: Size, cells: List<Cell> }

pub type FareTable {
  pub readonly stops: List<Text> = [],
  stop_by_key: Map<Text, Stop> = Map(),

  // The rows in the file's order, by the stop that each is for. A row may be short or missing.
  rows: Map<Stop, FareRow> = Map(),
}

const words_for_free: List<Text> = ["free", "無料"]

pub fn FareTable.read(bytes: [u8]) -> FareTable {
  claim if succeeds { result.stops.size >= 2 }
  claim if succeeds { not sheet.has_lone_quote(bytes) }

  // A ride that the file calls free is read as free, wherever its cell is.
  claim if succeeds {
    sheet.contents(bytes) is some(grid) and every row in grid.rows { result.has_free_rides_of(row) }
  }

  // The app has one price for both ways, so a free way back makes a paid journey free too. That
  // only happens where the village wrote the word.
  claim if succeeds {
    every from: Stop, to: Stop {
      if result.fare(from, to) is some(1..) and result.fare(to, from) == 0 {
        result.cell(to, from) is :free
      }
    }
  }

  (header, fares) = sheet.read(bytes, grid => (copy grid.header, FareTable.of_rows(grid)))

  // These are about the table as a whole, so they wait until every row has been read.
  fares.check_corner(header)
  if fares.stops.size < 2 { fail too_few_stops(header) }
  fares.check_zeros()
  fares
}

fn FareTable.of_rows(grid: Sheet) -> FareTable {
  claim if succeeds {
    every row in grid.rows { result.has_free_rides_of(row) }
  }

  var fares = FareTable {}
  for name in grid.header.cells[1..] { fares.add_stop(name, grid.header) }
  for at, row in grid.rows {
    invariant every done in grid.rows[..at] { fares.has_free_rides_of(done) }

    // Too few stops is the cause of any mistake in the rows. Otherwise it isn't reported yet, since
    // it may be due to a missing corner.
    fares.add_row(row) catch problem {
      fail if fares.stops.size < 2 { too_few_stops(grid.header) } else { problem }
    }
  }

  fares
}

fn too_few_stops(header: Row) -> Problem {
  header.problem("expected a corner cell and then two or more stops, between commas")
}

spec fn FareTable.has_free_rides_of(self, row: Row) -> Bool {
  opaque
  @stop_in(row, 0) returns from and every at in 1..row.cells.size {
    if parse_cell(row.cells[at]) is some(:free) { @cell(from, at - 1) is :free }
  }
}

fn FareTable.add_stop(edit self, name: Str, header: Row) {
  if name.is_empty() {
    fail header.problem("column {@stops.size + 2} has no stop name")
  }

  key = sheet.name_key(name)
  if @stop_by_key.has(key) { fail header.problem("\"{name}\" has two columns") }
  @stop_by_key[key] = @stops.size
  @stops.push(name)
}

fn FareTable.add_row(edit self, row: Row) {
  claim if succeeds { @has_free_rides_of(row) }
  claim every earlier: Row {
    if (old self).has_free_rides_of(earlier) { @has_free_rides_of(earlier) }
  }

  from = @stop_in(row, 0)
  if @rows.has(from) { fail row.problem("\"{@stops[from]}\" has two rows") }
  var cells = List<Cell>()
  for to, text in row.cells[1..] {
    invariant cells.size == to
    invariant every at in 1..to + 1 {
      if parse_cell(row.cells[at]) is some(:free) { cells[at - 1] is :free }
    }

    cell = parse_cell(text) else fail row.problem(
      "the fare to \"{@stops[to]}\" is \"{text}\", "
        + "which isn't a whole number of yen from 0 to {max_fare.with_commas()}"
    )

    // A short row has room for an unquoted 1,200, which is far likelier than ¥1 and then ¥200.
    joined = "{text},{row.cell(to + 2)}"
    if cell is :yen(1..=9) and parse_fare(joined) is not none {
      fail row.problem(
        "\"{joined}\" could be one fare or two. "
          + "Leave out the comma if it's one, or put 円 after the first if it's two"
      )
    }

    // A 0 from a stop to itself only fills the diagonal. As a fare, it'd make its whole zone free.
    cells.push(if from == to and cell is :yen(0) { :blank } else { cell })
  }

  @rows[from] = FareRow { line: row.line, cells }
}

// Without its corner, the lower half of a table reads as one that has a label and a stop fewer, and
// whose rows end in fares from a stop to itself. The file can't settle which was meant.
fn FareTable.check_corner(self, header: Row) {
  first = header.cell(0)
  has_later_fare = @rows.any(
    (from, row) => row.cells.find_last_where(cell => cell is not :blank) is some(to) and to > from
  )
  has_fare_to_itself = @rows.any((stop, _) => @cell(stop, stop) is :yen(1..))
  if not first.is_empty() and not has_later_fare and has_fare_to_itself {
    fail header.problem(
      "the first cell, \"{first}\", could be a stop or a label. "
        + "Either put a blank corner cell before it if it's a stop, or empty it if it's a label"
    )
  }
}

// Spreadsheets fill unused cells with 0. Fails at the first 0 whose way back has to be paid for.
fn FareTable.check_zeros(self) {
  claim fails
    == any from: Stop, to: Stop { @cell(from, to) is :yen(0) and @cell(to, from) is :yen(1..) }

  for from, row in @rows {
    for to, cell in row.cells {
      if cell is :yen(0) and @cell(to, from) is :yen(back) and back > 0 {
        fail Problem {
          line: row.line,
          message: "the fare from \"{@stops[from]}\" to \"{@stops[to]}\" is 0, "
            + "but the way back is ¥{back.with_commas()}. "
            + "Instead, leave the cell blank, or write \"free\" if the ride really is free",
        }
      }
    }
  }
}

fn parse_cell(text: Str) -> Cell? {
  if parse_fare(text) is some(fare) { return :yen(fare) }
  if sheet.is_blank_or_dash(text) { return :blank }
  if words_for_free.has(sheet.narrowed(text).lower_ascii()) { :free } else { none }
}

fn parse_fare(cell: Str) -> Yen? {
  Yen.of(try sheet.whole_number(sheet.narrowed(cell).trim_prefix("¥").trim_suffix("円")))
}

pub fn FareTable.stop_called(self, name: Str) -> Stop? { @stop_by_key.get(sheet.name_key(name)) }

// Returns the stop that a cell names.
pub fn FareTable.stop_in(self, row: Row, column: Size) -> Stop {
  name = row.cell(column)
  @stop_called(name)
    else fail row.problem("\"{name}\" isn't one of the stops along the top of the fare table")
}

fn FareTable.cell(self, from: Stop, to: Stop) -> Cell {
  row = @rows.get(from) else return :blank
  row.cells.get(to) else :blank
}

// A blank cell has the fare of the way back, so that half of the table is enough.
pub fn FareTable.fare(self, from: Stop, to: Stop) -> Yen? {
  @cell(from, to).fare() else @cell(to, from).fare()
}

// Lists the journeys row by row, with no trips and no protection. Fails if two stops have no fare.
pub fn FareTable.journeys(self) -> List<Journey> {
  claim if succeeds { village.connect(result, @stops.size) }
  claim if succeeds {
    every journey in result { @fare(journey.from, journey.to) == journey.fare }
  }

  // No cell's fare is left out, even from a stop to itself.
  claim if succeeds {
    every from in 0..@stops.size {
      every to in 0..@stops.size {
        if @cell(from, to).fare() is some(fare) { result.has(Journey { from, to, fare }) }
      }
    }
  }

  var journeys = List<Journey>()
  for from, start in @stops {
    invariant journeys.all_distinct(journey => journey.ends())

    for to, end in @stops {
      invariant every journey in journeys {
        (journey.from < from and journey.to < @stops.size)
          or (journey.from == from and journey.to < to)
      }

      if @fare(from, to) is some(fare) {
        journeys.push(Journey { from, to, fare })
      } else if from != to {
        fail Problem { message: "there's no fare between \"{start}\" and \"{end}\"" }
      }
    }
  }

  journeys
}
