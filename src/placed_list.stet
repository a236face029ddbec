// Reads the file that puts stops in named zones and hamlets. It may be an earlier plan's zones.csv,
// so the ' that guards a name against being run as a formula is taken off again.
import ./fare_table { FareTable }
import ./guard
import ./placing { Placing, Request }
import ./sheet { Row, Sheet, column, optional_column }
import ./village { Stop }
import ./zoning { ZoneLimit }

// Each name as it was first spelled, by its key.
type Spellings = Map<Text, Text>

// Words and signs for "the same as above", as `sheet.name_key` gives them.
const ditto_marks: List<Text> = ["\u{3003}", "同上", "ditto", `"`, "\u{201d}"]

// Fails at the first row that's at fault.
pub fn read(bytes: [u8], fares: FareTable, limit: ZoneLimit) -> Placing {
  claim if succeeds { result.is_for(fares.stops.size, limit) }
  claim if succeeds { not sheet.has_lone_quote(bytes) }

  sheet.read(bytes, list => read_rows(list, fares, limit))
}

fn read_rows(list: Sheet, fares: FareTable, limit: ZoneLimit) -> Placing {
  claim if succeeds { result.is_for(fares.stops.size, limit) }

  stop_column = column(list.header, "stop")
  (zone_column, hamlet_column) =
    (optional_column(list.header, "zone"), optional_column(list.header, "hamlet"))
  if zone_column is none { check_not_misspelled(list.header, "zone") }
  if hamlet_column is none { check_not_misspelled(list.header, "hamlet") }
  if zone_column is none and hamlet_column is none {
    fail list.header.problem(`no column is called "zone" or "hamlet"`)
  }

  var requests = List.filled(fares.stops.size, Request {}), listed = Set<Stop>()
  var zones = Spellings(), hamlets = Spellings()
  for row in list.rows {
    invariant requests.size == fares.stops.size, zones.size <= limit
    invariant every known in requests {
      if known.zone is some(name) {
        any _, spelling in zones { spelling == name }
      }
    }

    invariant every a in requests {
      every b in requests { a.agrees_with(b) }
    }

    request = Request {
      zone: name_in(row, zone_column, edit zones),
      hamlet: name_in(row, hamlet_column, edit hamlets),
    }

    if row.cell(stop_column).is_empty() and request.is_blank() { continue }
    stop = stop_in(row, stop_column, fares)
    if not listed.add(stop) { fail row.problem("\"{fares.stops[stop]}\" has two rows") }
    check_hamlet(request, requests, row)
    if request.zone is some(name) and zones.size > limit {
      fail row.problem("\"{name}\" is one named zone too many, since --zones is {limit}")
    }

    requests[stop] = request
  }

  Placing { requests, zone_names: zones.values() }
}

// Other columns are ignored, so a slip in the heading of one that's optional would go unnoticed.
fn check_not_misspelled(header: Row, missing: Str) {
  heading = header.cells.first_where(cell => sheet.name_key(cell).starts_with(missing)) else return
  fail header.problem("the heading \"{heading}\" may be misspelled. The right one is \"{missing}\"")
}

// A stop's own name may look guarded, so the cell as typed is tried too.
fn stop_in(row: Row, at: Size, fares: FareTable) -> Stop {
  fares.stop_called(guard.take_off(row.cell(at)).name) else fares.stop_in(row, at)
}

// Returns none for a blank cell, or if there's no such column.
fn name_in(row: Row, at: Size?, edit spellings: Spellings) -> Text? {
  claim if succeeds and result is some(name) {
    any _, spelling in spellings { spelling == name }
  } else {
    spellings.size == (old spellings).size
  }

  claim every key, spelling in old spellings { spellings.get(key) == spelling }

  cell = guard.take_off(row.cell(try at))
  if sheet.is_blank_or_dash(cell.visible) { return none }
  name = cell.safe_name()
  if ditto_marks.has(sheet.name_key(cell.visible)) {
    fail row.problem("\"{name}\" is a ditto mark, so write the name out")
  }

  spellings.get_or_insert(sheet.name_key(name), name)
}

fn check_hamlet(request: Request, earlier: [Request], row: Row) {
  claim succeeds == every other in earlier { request.agrees_with(other) }

  Request { zone: some(zone), hamlet: some(hamlet) } = request else return
  for other in earlier {
    if other.hamlet == hamlet and other.zone is some(first) and first != zone {
      fail row.problem("the hamlet \"{hamlet}\" has stops in two zones, \"{first}\" and \"{zone}\"")
    }
  }
}
