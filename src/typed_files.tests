// Types a village into its CSV files, in the many ways that README.md allows. It calls none
// of the program's code.
import random
import ./placing { Placing }
import ./samples { random_village }
import ./village { Journey, Village }

pub data TypedFiles { fares: Text, ridership: Text, protected: Text }

// Each stop's name, and another way to type it.
const spellings: List<(Text, Text)> = [
  ("役場", "\u{3000}役場 "),
  ("Clinic, east", "CLINIC, EAST"),
  ("=School", "＝Ｓｃｈｏｏｌ"),
  (`"Old" Mill`, `"old" mill`),
  ("バス停", "ﾊﾞｽ停"),
  ("'=School", "'=school"),
  ("200", "２００"),
]

// A random village with awkward names and fares that need commas.
pub fn typable_village(size: Int, seed: Int) -> Village {
  journeys = random_village(size, seed).journeys
    .map(journey => Journey { ..journey, fare: journey.fare * 5, trips: journey.trips * 30 })

  Village {
    stops: spellings[..size].map(spelling => spelling.0),
    journeys: journeys.sorted_by(journey => (journey.from, journey.to)),
  }
}

pub fn type_in(village: Village, seed: Int) -> TypedFiles {
  var rng = random.new(seed)
  TypedFiles {
    fares: fare_grid(village, edit rng),
    ridership: ridership_list(village, edit rng),
    protected: protected_list(village, edit rng),
  }
}

fn one_of(choices: [Text], edit rng: random.Rng) -> Text { choices[rng.below(choices.size)] }

fn typed_name(stop: Size, edit rng: random.Rng) -> Text {
  one_of([spellings[stop].0, spellings[stop].1], edit rng)
}

fn typed_number(number: Int, edit rng: random.Rng) -> Text {
  var wide = ""
  for digit in "{number}".bytes {
    wide.add("０１２３４５６７８９".char_list()[digit - '0'].text())
  }

  one_of(["{number}", number.with_commas(), wide], edit rng)
}

fn typed_free(edit rng: random.Rng) -> Text { one_of(["free", "FREE", "Free", "無料"], edit rng) }

fn typed_fare(fare: Int, edit rng: random.Rng) -> Text {
  if fare == 0 and rng.chance(0.5) { return typed_free(edit rng) }
  number = typed_number(fare, edit rng)
  one_of([number, "¥{number}", "{number}円"], edit rng)
}

pub fn csv_line(cells: [Text]) -> Text {
  cells
    .map(cell => if cell.has(',') or cell.has('"') {
      `"` + cell.replace(`"`, `""`) + `"`
    } else {
      copy cell
    })
    .join(",")
}

// The rows come in any order, and a row may stop at its last filled cell.
fn csv_text(header: [Text], take rows: List<List<Text>>, edit rng: random.Rng) -> Text {
  rng.shuffle(edit rows)
  line_end = one_of(["\n", "\r\n", "\r\n,,\r\n"], edit rng)
  var text = one_of(["", "\u{feff}"], edit rng) + csv_line(header)
  for edit row in rows {
    while row.last() == "" and rng.chance(0.8) { _ = row.pop() }
    text.add(line_end + csv_line(row))
  }

  text + one_of(["", line_end], edit rng)
}

type Shape = full | lower_half | upper_half | patchy

fn old_fare(village: Village, from: Size, to: Size) -> Int? {
  journey = try village.journeys.first_where(journey => journey.from == from and journey.to == to)
  journey.fare
}

fn fare_grid(village: Village, edit rng: random.Rng) -> Text {
  size = village.stops.size
  var cells = List.filled_by(size, from => List.filled_by(size, to => old_fare(village, from, to)))

  // A fare can be left out if the way back has the same one.
  shape = Shape.all[rng.below(4)]
  for a in 0..size {
    for b in 0..a {
      if cells[a][b] != cells[b][a] { continue }
      match if shape is :patchy { Shape.all[rng.below(3)] } else { shape } {
        :lower_half => cells[b][a] = none
        :upper_half => cells[a][b] = none
        :full | :patchy => {}
      }
    }
  }

  var rows = List<List<Text>>()
  for from, fares in cells {
    if fares.all(fare => fare is none) and rng.chance(0.5) { continue }
    var row: List<Text> = [typed_name(from, edit rng)]
    for to, cell in fares {
      blanks: List<Text> = if from == to { ["", "-", "0"] } else { ["", "", "-", "ー"] }
      row.push(match cell {
        some(0) if from == to or cells[to][from] is some(1..) => typed_free(edit rng)
        some(fare) => typed_fare(fare, edit rng)
        none => one_of(blanks, edit rng)
      })
    }

    rows.push(row)
  }

  // A lower half with a fare above 0 from a stop to itself is refused if it has a label.
  may_have_label = village.journeys.all(journey => journey.from != journey.to or journey.fare == 0)
    or village.journeys.any(
      journey => journey.from < journey.to and cells[journey.from][journey.to] is not none
    )
  corner: List<Text> = [if may_have_label { one_of(["", "stop"], edit rng) } else { "" }]
  csv_text(corner + village.stops, rows, edit rng)
}

pub type Half = lower | upper

// Half of a table with no free rides, whose first cell is its first stop. Its unused cells are left
// out, or are blanks or dashes, or zeros on the diagonal.
pub fn half_table(size: Int, half: Half, seed: Int) -> Text {
  var rng = random.new(seed), rows = List<Text>()
  for from in 0..size {
    used = if half is :lower { (0, from) } else { (from + 1, size) }
    if used.0 == used.1 and rng.chance(0.9) { continue }
    var row: List<Text> = [typed_name(from, edit rng)]
    for to in 0..if rng.chance(0.8) { used.1 } else { rng.between(used.1, size) } {
      fillers: List<Text> = if from == to { ["", "-", "0"] } else { ["", "-"] }
      row.push(
        if used.0 <= to < used.1 {
          typed_fare(100 * rng.between(1, 15), edit rng)
        } else {
          one_of(fillers, edit rng)
        }
      )
    }

    rows.push(csv_line(row))
  }

  rng.shuffle(edit rows)
  csv_line(spellings[..size].map(spelling => spelling.0)) + "\n" + rows.join("\n")
}

// A list of journeys, whose columns come in any order.
fn list_text(header: [Text], rows: [List<Text>], edit rng: random.Rng) -> Text {
  var order = List.filled_by(header.size, column => column)
  rng.shuffle(edit order)
  csv_text(
    order.map(column => header[column]),
    rows.map(row => order.map(column => row[column])),
    edit rng,
  )
}

// A journey's trips are spread over several rows, and one with no riders may have no row.
fn ridership_list(village: Village, edit rng: random.Rng) -> Text {
  var rows = List<List<Text>>()
  for journey in village.journeys {
    var left: Int = journey.trips
    while left > 0 or rng.chance(0.2) {
      trips = if rng.chance(0.5) { left } else { rng.below(left + 1) }
      (from, to) = (typed_name(journey.from, edit rng), typed_name(journey.to, edit rng))
      rows.push([from, to, typed_number(trips, edit rng), "April"])
      left -= trips
    }
  }

  list_text(["from", "To", "trips", "month"], rows, edit rng)
}

fn protected_list(village: Village, edit rng: random.Rng) -> Text {
  var rows = List<List<Text>>()
  for journey in village.journeys.filter(journey => journey.is_protected) {
    for _ in 0..1 + rng.below(2) {
      rows.push([typed_name(journey.from, edit rng), typed_name(journey.to, edit rng), "agreed"])
    }
  }

  list_text(["From", "to", "reason"], rows, edit rng)
}

// A name may have the ' that zones.csv would give it, and needs it if it begins with one.
fn guarded(name: Str, edit rng: random.Rng) -> Text {
  if name.starts_with("'") or (name.starts_with("=") and rng.chance(0.5)) {
    "'{name}"
  } else {
    name
  }
}

// Every dash that the fare table takes for a blank.
pub const dashes =
  "-\u{2010}\u{2011}–—―\u{207b}\u{208b}−ー\u{fe31}\u{fe32}\u{fe58}\u{fe63}－\u{ff70}"

fn typed_blank(edit rng: random.Rng) -> Text {
  marks = dashes.char_list()
  dash = marks[rng.below(marks.size)].text()
  invisible = one_of(["\u{200b}", "\u{feff}", "\u{2060} \u{200d}", "\u{3000}"], edit rng)
  one_of(["", "", "'"], edit rng) + one_of(["", dash, invisible, dash + invisible], edit rng)
}

// A stop that asks for nothing may have no row, and a column that nobody uses may be left out.
pub fn placed_list(asked: Placing, seed: Int) -> Text {
  var rng = random.new(seed), rows = List<List<Text>>()
  has_zones = asked.requests.any(request => request.zone is not none) or rng.chance(0.5)
  for stop, request in asked.requests {
    if request.zone is none and request.hamlet is none and rng.chance(0.5) { continue }
    hamlet = request.hamlet.map(name => one_of([name, name.upper_ascii()], edit rng))
    rows.push([
      guarded(typed_name(stop, edit rng), edit rng),
      if request.zone is some(name) { guarded(name, edit rng) } else { typed_blank(edit rng) },
      if hamlet is some(name) { guarded(name, edit rng) } else { typed_blank(edit rng) },
      "council",
    ])
  }

  list_text(["Stop", if has_zones { "zone" } else { "note" }, "hamlet", "why"], rows, edit rng)
}
