// Reads the file that puts stops in named zones and hamlets. It may be an earlier plan's zones.csv,
// so the ' that guards a name against being run as a formula is taken off again.
import csv
import unicode
import ./fare_table { FareTable }
import ./placing { Place, Placing }
import ./plan { ZoneLimit }
import ./sheet { Row, Sheet, column, optional_column }
import ./village { Stop }

// Each name as it was first spelled, by its key.
type Spellings = Map<Text, Text>

const ditto_keys: List<Text> = ["\u{3003}", "同上", "ditto", `"`, "\u{201d}"]

// Fails at the first row that's at fault.
pub fn read(bytes: [u8], fares: FareTable, limit: ZoneLimit) -> Placing {
  claim if succeeds { result.is_for(fares.stops.size, limit) }
  claim if succeeds { not sheet.has_lone_quote(bytes) }

  sheet.read(bytes, list => read_rows(list, fares, limit))
}

fn read_rows(list: Sheet, fares: FareTable, limit: ZoneLimit) -> Placing {
  claim if succeeds { result.is_for(fares.stops.size, limit) }

  stop_column = column(list.header, "stop")
  (zone_column, hamlet_column) =
    (optional_column(list.header, "zone"), optional_column(list.header, "hamlet"))
  if zone_column is none { check_not_misspelled(list.header, "zone") }
  if hamlet_column is none { check_not_misspelled(list.header, "hamlet") }
  if zone_column is none and hamlet_column is none {
    fail list.header.problem(`no column is called "zone" or "hamlet"`)
  }

  var places = List.filled(fares.stops.size, Place {}), listed = Set<Stop>()
  var zones = Spellings(), hamlets = Spellings()
  for row in list.rows {
    invariant places.size == fares.stops.size, zones.size <= limit
    invariant every known in places {
      if known.zone is some(name) {
        any _, spelling in zones { spelling == name }
      }
    }

    invariant every a in places {
      every b in places { a.agrees_with(b) }
    }

    place = Place {
      zone: name_in(row, zone_column, edit zones),
      hamlet: name_in(row, hamlet_column, edit hamlets),
    }

    if row.cell(stop_column).is_empty() and place.is_blank() { continue }
    stop = fares.guarded_stop_in(row, stop_column)
    if not listed.add(stop) { fail row.problem("\"{fares.stops[stop]}\" has two rows") }
    check_hamlet(place, places, row)
    if place.zone is some(name) and zones.size > limit {
      fail row.problem("\"{name}\" is one named zone too many, since --zones is {limit}")
    }

    places[stop] = place
  }

  Placing { places, zone_names: zones.values() }
}

// Other columns are ignored, so a slip in the heading of one that's optional would go unnoticed.
fn check_not_misspelled(header: Row, missing: Str) {
  heading = header.cells.first_where(cell => sheet.name_key(cell).starts_with(missing)) else return
  fail header.problem("the heading \"{heading}\" may be misspelled. The right one is \"{missing}\"")
}

// Returns none for a blank cell, or if there's no such column.
fn name_in(row: Row, at: Size?, edit spellings: Spellings) -> Text? {
  claim if succeeds and result is some(name) {
    any _, spelling in spellings { spelling == name }
  } else {
    spellings.size == (old spellings).size
  }

  claim every key, spelling in old spellings { spellings.get(key) == spelling }

  name = unguarded(row.cell(try at))
  visible = visible_part(name)
  if sheet.is_blank_or_dash(visible) { return none }
  if ditto_keys.has(sheet.name_key(visible)) {
    fail row.problem("\"{name}\" is a ditto mark, so write the name out")
  }

  spellings.get_or_insert(sheet.name_key(name), name)
}

// A name keeps its guard before a comma. Otherwise zones.csv would have a quote and then a comma,
// and be refused for a lone quote.
fn unguarded(cell: Str) -> Text {
  name = copy unicode.trim(csv.unescape_formula(cell))
  if name.starts_with(",") { "'{name}" } else { name }
}

// What a spreadsheet would show of a name whose guard is off. It hides a leading ' that guards no
// formula too, as in 'ー. But a name such as '- was typed with two, and its own is shown.
fn visible_part(name: Str) -> Str {
  shown = if csv.unescape_formula(name) == name { name.trim_prefix("'") } else { name }
  unicode.trim_where(
    shown,
    c => c.is_space() or unicode.is_default_ignorable(c) or unicode.category(c) is :control,
  )
}

fn check_hamlet(place: Place, earlier: [Place], row: Row) {
  claim succeeds == every other in earlier { place.agrees_with(other) }

  Place { zone: some(zone), hamlet: some(hamlet) } = place else return
  for other in earlier {
    if other.hamlet == hamlet and other.zone is some(first) and first != zone {
      fail row.problem("the hamlet \"{hamlet}\" has stops in two zones, \"{first}\" and \"{zone}\"")
    }
  }
}
