// Reads the two files that list journeys by their stops: the ridership and the protected journeys.
import ./fare_table { FareTable }
import ./sheet { Row, Sheet, column }
import ./village { Journey, Stop, Trips, max_yearly_trips }

type Ends = (Stop, Stop)

// Sets each journey's trips in a year. Rows for the same journey add up, as monthly counts would.
pub fn read_ridership(bytes: [u8], fares: FareTable, edit journeys: [Journey]) {
  claim every at, journey in journeys {
    journey == Journey { ..(old journeys)[at], trips: journey.trips }
  }

  claim if succeeds { not sheet.has_lone_quote(bytes) }

  // A journey's trips are the total of the rows that name it.
  claim if succeeds {
    sheet.contents(bytes) is some(list)
      and every journey in journeys { journey.trips == total_for(list, fares, journey.ends()) }
  }

  trips_by_ends = sheet.read(bytes, list => total_trips(list, fares))
  for edit journey in journeys {
    journey.trips = trips_by_ends.get((journey.from, journey.to)) else 0
  }
}

fn total_trips(list: Sheet, fares: FareTable) -> Map<Ends, Trips> {
  claim if succeeds {
    every ends: Ends { (result.get(ends) else 0) == total_for(list, fares, ends) }
  }

  (from, to) = (column(list.header, "from"), column(list.header, "to"))
  trips_column = column(list.header, "trips")

  var trips_by_ends = Map<Ends, Trips>(), total = 0
  for at, row in list.rows {
    invariant every key: Ends {
      (trips_by_ends.get(key) else 0)
        == list.rows[..at].sum(done => trips_for(done, list.header, fares, key))
    }

    ends = (fares.stop_in(row, from), fares.stop_in(row, to))
    cell = row.cell(trips_column)
    trips =
      sheet.whole_number(cell) else fail row.problem("\"{cell}\" isn't a whole number of trips")
    if trips > max_yearly_trips - total {
      fail row.problem("the trips add up to more than {max_yearly_trips.with_commas()}")
    }

    if trips == 0 { continue }
    check_has_fare(fares, ends, row)
    total += trips
    trips_by_ends.get_or_insert(ends, 0) += trips
  }

  trips_by_ends
}

// Marks the journeys that are listed as protected.
pub fn read_protected(bytes: [u8], fares: FareTable, edit journeys: [Journey]) {
  claim every at, journey in journeys {
    journey == Journey { ..(old journeys)[at], is_protected: journey.is_protected }
  }

  claim if succeeds { not sheet.has_lone_quote(bytes) }

  // A journey is protected just when a row names it.
  claim if succeeds {
    sheet.contents(bytes) is some(list) and every journey in journeys {
      journey.is_protected
        == any row in list.rows { names(row, list.header, fares, journey.ends()) }
    }
  }

  protected = sheet.read(bytes, list => listed_ends(list, fares))
  for edit journey in journeys {
    journey.is_protected = protected.has((journey.from, journey.to))
  }
}

fn listed_ends(list: Sheet, fares: FareTable) -> Set<Ends> {
  claim if succeeds {
    every ends: Ends {
      result.has(ends) == any row in list.rows { names(row, list.header, fares, ends) }
    }
  }

  (from, to) = (column(list.header, "from"), column(list.header, "to"))

  var protected = Set<Ends>()
  for at, row in list.rows {
    invariant every ends: Ends {
      protected.has(ends) == any done in list.rows[..at] { names(done, list.header, fares, ends) }
    }

    ends = (fares.stop_in(row, from), fares.stop_in(row, to))
    check_has_fare(fares, ends, row)
    _ = protected.add(ends)
  }

  protected
}

// Whether a row is about the journey with these ends.
spec fn names(row: Row, header: Row, fares: FareTable, ends: Ends) -> Bool {
  column(header, "from") returns from
    and column(header, "to") returns to
    and fares.stop_in(row, from) returns start
    and fares.stop_in(row, to) returns end
    and (start, end) == ends
}

// What a row adds to the trips of the journey with these ends.
spec fn trips_for(row: Row, header: Row, fares: FareTable, ends: Ends) -> Int {
  if names(row, header, fares, ends)
      and column(header, "trips") returns at
      and sheet.whole_number(row.cell(at)) is some(trips) {
    trips
  } else {
    0
  }
}

spec fn total_for(list: Sheet, fares: FareTable, ends: Ends) -> Int {
  opaque
  list.rows.sum(row => trips_for(row, list.header, fares, ends))
}

// Only a journey from a stop to itself can lack a fare.
fn check_has_fare(fares: FareTable, ends: Ends, row: Row) {
  (from, to) = ends
  if fares.fare(from, to) is none {
    fail row.problem(
      "the fare table has no fare from \"{fares.stops[from]}\" to \"{fares.stops[to]}\""
    )
  }
}
