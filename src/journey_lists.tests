import ./sheet { problem_in }

fn journeys_with(ridership: Str, protected: Str = "from,to") -> List<Journey> {
  fares = FareTable.read(",Hall,Clinic\nHall,,300")
  var journeys = fares.journeys()
  read_ridership(ridership, fares, edit journeys)
  read_protected(protected, fares, edit journeys)
  journeys
}

test "rows for a journey add up, whatever the order of the columns" {
  ridership = "month,Trips,to,from\n4,5,Clinic,Hall\n5,\"1,000\",clinic,hall\n5,0,Hall,Hall"
  expect journeys_with(ridership)
    == [Journey { from: 0, to: 1, fare: 300, trips: 1005 }, Journey { from: 1, to: 0, fare: 300 }]
}

test "a listed journey is protected, even if it's listed twice" {
  expect journeys_with("from,to,trips", "from,to,why\nClinic,Hall,dialysis\nClinic,Hall") == [
    Journey { from: 0, to: 1, fare: 300 },
    Journey { from: 1, to: 0, fare: 300, is_protected: true },
  ]
}

test "each mistake in the ridership is named, with its line" {
  expect problem_in(() => journeys_with("from,to")) == `1: no column is called "trips"`
  expect problem_in(() => journeys_with("from,to,trips,Trips"))
    == `1: two columns are called "trips"`
  expect problem_in(() => journeys_with("from,to,trips\nHall,Clinic,-1"))
    == `2: "-1" isn't a whole number of trips`
  expect problem_in(() => journeys_with("from,to,trips\nHall,Clinic"))
    == `2: "" isn't a whole number of trips`
  expect problem_in(() => journeys_with("from,to,trips\nHall,Hall,1"))
    == `2: the fare table has no fare from "Hall" to "Hall"`
  expect problem_in(() => journeys_with("from,to,trips\nHall,Clinic,1000000000\nClinic,Hall,1"))
    == "3: the trips add up to more than 1,000,000,000"
}

test "a protected journey is never dropped in silence" {
  expect problem_in(() => journeys_with("from,to,trips", "Hall,Clinic"))
    == `1: no column is called "from"`
  expect problem_in(() => journeys_with("from,to,trips", "from,to\nHall,Clinc"))
    == `2: "Clinc" isn't one of the stops along the top of the fare table`
  expect problem_in(() => journeys_with("from,to,trips", "from,to\nHall,Hall"))
    == `2: the fare table has no fare from "Hall" to "Hall"`
}
