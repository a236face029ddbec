import ./samples { FewStops, characters_where }
import ./sheet { problem_in }
import ./typed_files { Half, half_table, typable_village, type_in }

fn fares_in(text: Str) -> List<(Int, Int, Int)> {
  FareTable.read(text).journeys().map(journey => (journey.from, journey.to, journey.fare))
}

fn stray_zero(line: Int, from: Str, to: Str, back: Int) -> Text {
  "{line}: the fare from \"{from}\" to \"{to}\" is 0, but the way back is ¥{back}. "
    + `Instead, leave the cell blank, or write "free" if the ride really is free`
}

test "either half of the table is enough, and the rows may come in any order" {
  text = each(
    ",A,B,C\nA,,1,2\nB,1,,3\nC,2,3,\n",
    "stop,A,B,C\nA,-,1,2\nB,－,ー,3\n",
    ",A,B,C\nC,2,3,0\nb,1\n",
  )
  expect fares_in(text) == [(0, 1, 1), (0, 2, 2), (1, 0, 1), (1, 2, 3), (2, 0, 2), (2, 1, 3)]
}

test "a fare may differ by direction, or be free" {
  expect fares_in(",A,B\nA,,300\nB,free,\n") == [(0, 1, 300), (1, 0, 0)]
}

test "a 0 is a free ride unless the way back has to be paid for" {
  zero = each("0", "00", "¥0", "０円")
  expect fares_in(",A,B\nA,,{zero}\nB,{each("0", "free", "", "-")}\n") == [(0, 1, 0), (1, 0, 0)]
  expect problem_in(() => fares_in(",A,B\nA,,{zero}\nB,1\n")) == stray_zero(2, "A", "B", 1)
}

test "the message is about the first stray 0 in the file" {
  expect problem_in(() => fares_in(",A,B,C\nC,0,0\nA,,0,300\nB,200,,400\n"))
    == stray_zero(2, "C", "A", 300)
  expect problem_in(() => fares_in(",A,B,C\nA,0,free,0\n\nB,200,0,0\nC,0,400\n"))
    == stray_zero(4, "B", "C", 400)
}

test "a fare from a stop to itself is a journey, unless it's 0" {
  expect fares_in(",A,B\nA,100,300\nB,,0\n") == [(0, 0, 100), (0, 1, 300), (1, 0, 300)]
}

test "the word for free is a fare of 0, even from a stop to itself" {
  free = each("free", "Free", "FREE", "Ｆｒｅｅ", "無料")
  expect fares_in(",A,B\nA,,300\nB,{free},\n") == [(0, 1, 300), (1, 0, 0)]
  expect fares_in(",A,B\nA,{free},{free}\n") == [(0, 0, 0), (0, 1, 0), (1, 0, 0)]
}

expect parse_cell(each("¥free", "無料円", "free①", "free ride")) is none

expect parse_fare(each("1200", "¥1,200", "￥１２００", "1,200円")) == 1200
expect parse_fare("1000000000") == max_fare
expect parse_fare(each("1000000001", "-100", "99.5", "円", "free")) is none

test "only a digit or a sign for yen can be added to a fare" {
  set_time_limit(120s)
  expect characters_where(c => parse_fare("{c}300") is not none)
    == "0123456789¥０１２３４５６７８９￥"
  expect characters_where(c => parse_fare("300{c}") is not none)
    == "0123456789円０１２３４５６７８９"
}

test "a table is refused if a fare loses its quotes, whatever its shape" (
  size: FewStops,
  seed: Int,
) {
  village = typable_village(size, seed)
  typed = type_in(village, seed).fares
  for fare in Set.of(village.journeys.map(journey => journey.fare.with_commas())) {
    spellings: List<Text> = [fare, "¥{fare}", "{fare}円"]
    for cell in spellings {
      slipped = typed.replace("\"{cell}\"", cell)
      if slipped != typed {
        expect FareTable.read(slipped) fails Problem { line: some(_), .. }
      }
    }
  }
}

test "a half table with no free rides is read with its corner, and refused without it" (
  size: FewStops,
  half: Half,
  seed: Int,
) {
  text = half_table(size, half, seed)
  expect fares_in(",{text}").size == size * (size - 1)
  expect FareTable.read(text) fails Problem { line: some(_), .. }
}

test "a lower half with a fare from a stop to itself can't have a label" {
  text = each(
    "A,B\nB,200\n",
    "A,B,C\nC,300,400\nB,200,-\n",
    "A,B,C\nB,free\nC,0,400\n",
    "A,B,C,D\nB,1\nC,300\nD,400,500,0\n",
  )
  expect problem_in(() => fares_in("\n{text}"))
    == `2: the first cell, "A", could be a stop or a label. `
      + "Either put a blank corner cell before it if it's a stop, or empty it if it's a label"
}

test "any other table may have a label" {
  rows = each(
    "A,100,300\n",
    "A,100,0\n",
    "A,100,free\nB,300,100\n",
    "A,{each("", "-", "0", "free")}\nB,300\n",
  )
  expect fares_in("stop,A,B\n{rows}") == fares_in(",A,B\n{rows}")
}

test "a low fare isn't taken for the start of the next one" {
  (cell, fare) = each(("0", 0), ("1円", 1), ("10", 10))
  expect fares_in(",A,B,C\nA,,{cell},200\nB,,,300\n")[..2] == [(0, 1, fare), (0, 2, 200)]
}

test "each mistake in a table is named, with its line" {
  expect problem_in(
    () => fares_in(each(",A\nA,\n", ",A\nA,100\n", "stop,A\nA,0\n", ";A;B\nB;200\n"))
  ) == "1: expected a corner cell and then two or more stops, between commas"
  expect problem_in(() => fares_in(",A,,B\n")) == "1: column 3 has no stop name"
  expect problem_in(() => fares_in(",A,Ａ\n")) == `1: "Ａ" has two columns`
  expect problem_in(() => fares_in(",A,B\nA,,1\nA,,2\n")) == `3: "A" has two rows`
  expect problem_in(() => fares_in(",A,B\nZ,,1\n"))
    == `2: "Z" isn't one of the stops along the top of the fare table`
  expect problem_in(() => fares_in(",A,B\nA,,99.5\n"))
    == `2: the fare to "B" is "99.5", which isn't a whole number of yen from 0 to 1,000,000,000`
  expect problem_in(() => fares_in(",A,B,C\nA,,1,2\n")) == `0: there's no fare between "B" and "C"`
}
