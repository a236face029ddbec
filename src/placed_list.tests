import unicode
import ./samples { characters_where }
import ./sheet { problem_in }
import ./typed_files { csv_line, dashes }

fn read_text(text: Str, limit: ZoneLimit = 2) -> Placing {
  read(text, FareTable.read(",Hall,Farm,@Home,'Bay,'=Mill"), limit)
}

test "names match as stops' do, and are kept as they were first spelled" {
  placed =
    read_text("note,Hamlet,ZONE,stop\nx,Ford,Town,farm\n,ＦＯＲＤ, ｔｏｗｎ ,Hall\n,town,,'Bay")
  in_town = Request { zone: "Town", hamlet: "Ford" }
  expect placed.requests == [in_town, in_town, Request {}, Request { hamlet: "town" }, Request {}]
  expect placed.zone_names == ["Town"]
}

test "a blank cell, a stop with no row and a row with only a note ask for nothing" {
  placed = read_text(each("stop,zone", "stop,hamlet\nHall,\nFarm", "stop,zone,note\n,,to do"))
  expect placed.requests.all(request => request.is_blank()) and placed.zone_names.is_empty()
}

fn is_read_as_blank(cell: Str) -> Bool {
  var spellings = Spellings()
  name = name_in(Row { line: 2, cells: [cell] }, 0, edit spellings) catch _ { return false }
  name is none
}

test "of all characters, just the dashes and those that can't be seen are blank" {
  set_time_limit(120s)
  guard = each("", "'")
  expect characters_where(c => is_read_as_blank("{guard}{c}")) == characters_where(
    c => dashes.contains(c.text())
      or "{guard}{c}" == "'"
      or c.is_space()
      or unicode.is_default_ignorable(c)
      or unicode.category(c) is :control
  )
}

test "the fare table takes each of those dashes for a blank too" {
  for dash in dashes.chars { expect FareTable.read(",A,B\nB,{dash}").fare(1, 0) is none }
}

test "a dash beside anything that can be seen is part of a name" {
  name = each("A-1", "-1", "--", "ーー", "センター", "なし")
  expect read_text("stop,zone\nHall,{name}").zone_names == [name]
  expect read_text("stop,zone\nHall,''-").zone_names == ["'-"]
}

const ditto_spellings: List<Text> = [
  "\u{3003}",
  "同上",
  "ditto",
  "Ditto",
  "ＤＩＴＴＯ",
  `"`,
  "\u{ff02}",
  "\u{201d}",
]

// A mark may come after a ', or before something invisible.
type TypedCell = blank | name | ditto(u8, Bool, Bool)

fn TypedCell.text(self) -> Text {
  match self {
    :blank => ""
    :name => "Ditton"
    :ditto(at, is_guarded, is_padded) => "'".repeat(Int(is_guarded))
      + ditto_spellings[Int(at) % ditto_spellings.size]
      + "\u{200b}".repeat(Int(is_padded))
  }
}

test "the first ditto mark in a zone or a hamlet is refused, and one in a note is ignored" (
  rows: [(TypedCell, TypedCell, TypedCell); 3],
) {
  var text = "stop,zone,hamlet,note", requests = List<Request>()
  for at, (zone, hamlet, note) in rows {
    text.add(
      "\n" + csv_line([["Hall", "Farm", "@Home"][at], zone.text(), hamlet.text(), note.text()])
    )
    requests.push(Request {
      zone: if zone is :name { zone.text() } else { none },
      hamlet: if hamlet is :name { hamlet.text() } else { none },
    })
  }

  for at, (zone, hamlet, _) in rows {
    mark = if zone is :ditto(..) { zone } else if hamlet is :ditto(..) { hamlet } else { continue }
    expect problem_in(() => read_text(text))
      == "{at + 2}: \"{mark.text()}\" is a ditto mark, so write the name out"
    return
  }

  expect read_text(text).requests[..3] == requests
}

test "a name is the same with or without its guard against formulas" {
  home = each("@Home", "'@Home")
  mill = each("'=Mill", "''=Mill")
  placed = read_text("stop,zone\n{home},'=Top\n{mill},=top")
  expect placed.requests.map(request => request.zone) == [none, none, "=Top", none, "=Top"]
}

test "a name has no spaces around it once its guard is off, so zones.csv reads back the same" {
  expect read_text("stop,zone\nHall,' 1").zone_names == ["1"]
}

table Column | spellings: List<Text> {
  zone       | ["zone", "Zone", "ＺＯＮＥ"]
  hamlet     | ["hamlet", "HAMLET", "ｈａｍｌｅｔ"]
}

// A column's name, with or without something before it or after it.
type Heading = exact(Column, u8) | longer(Column, u8, u8) | other(Column)

fn Heading.text(self) -> Text {
  match self {
    :exact(column, at) => column.spellings[at % 3]
    :longer(column, at, end) => column.spellings[at % 3] + ["s", " note", "_id", "名", "2"][end % 5]
    :other(column) => "old {column.name}"
  }
}

test "a column that begins like a missing one is refused, and any other is read or ignored" (
  headings: [Heading; 3],
) {
  text = "stop,{headings.map(heading => heading.text()).join(",")}\nHall,0,1,2"
  var read_at = Map<Column, Text>(), suspects = List<Text>(), has_twins = false
  for at, heading in headings {
    if heading is :exact(column, _) {
      has_twins = has_twins or read_at.has(column)
      read_at[column] = "{at}"
    }
  }

  for heading in headings {
    if heading is :longer(column, _, _) and not read_at.has(column) {
      suspects.push(
        "1: the heading \"{heading.text()}\" may be misspelled. The right one is \"{column.name}\""
      )
    }
  }

  if has_twins {
    expect problem_in(() => read_text(text)).starts_with("1: two columns are called")
  } else if not suspects.is_empty() {
    expect suspects.has(problem_in(() => read_text(text)))
  } else if read_at.is_empty() {
    expect problem_in(() => read_text(text)) == `1: no column is called "zone" or "hamlet"`
  } else {
    expect read_text(text).requests[0]
      == Request { zone: read_at.get(:zone), hamlet: read_at.get(:hamlet) }
  }
}

test "each mistake is named, with its line" {
  expect problem_in(() => read_text("zone,hamlet")) == `1: no column is called "stop"`
  expect problem_in(() => read_text("stop,area")) == `1: no column is called "zone" or "hamlet"`
  expect problem_in(() => read_text("stop,zones"))
    == `1: the heading "zones" may be misspelled. The right one is "zone"`
  expect problem_in(() => read_text("stop,hamlet,Zone,zone")) == `1: two columns are called "zone"`
  expect problem_in(() => read_text("stop,zone\nHal,"))
    == `2: "Hal" isn't one of the stops along the top of the fare table`
  expect problem_in(() => read_text("stop,zone\n,A"))
    == `2: "" isn't one of the stops along the top of the fare table`
  expect problem_in(() => read_text("stop,zone\nHall,\nFarm,A\nHALL,")) == `4: "Hall" has two rows`
  expect problem_in(() => read_text("stop,zone,hamlet\nHall,A,Ford\n@Home,,Ford\nFarm,B,ford"))
    == `4: the hamlet "Ford" has stops in two zones, "A" and "B"`
  expect problem_in(() => read_text("stop,zone\nHall,A\nFarm,a\n@Home,B\n'Bay,C", 1))
    == `4: "B" is one named zone too many, since --zones is 1`
}

test "of several mistakes, the one on the earliest line is named" {
  rows = ["Hal,,", "Hall,,", "Farm,B,Ford", "@Home,C,"]
  (first, second) = (each(0..4), each(0..4))
  text = "stop,zone,hamlet\nHall,A,Ford\n'Bay,B,\n{rows[first]}\n{rows[second]}"
  expect problem_in(() => read_text(text)).starts_with("4: ")
}
