import ./placing { Placing, Request }
import ./village { Journey }

const to_clinic = Journey { from: 0, to: 2, fare: 1500, trips: 40 }

fn small_village() -> Village {
  Village {
    stops: ["役場", "=School", "Clinic, east"],
    journeys: [
      Journey { from: 0, to: 1, fare: 200, trips: 7, is_protected: true },
      Journey { from: 2, to: 0, fare: 400 },
      to_clinic,
      Journey { from: 2, to: 1, fare: 300, trips: 9 },
    ],
  }
}

test "the files open in a spreadsheet, with no name run as a formula" {
  village = small_village()
  plan = Plan.fit(village, [0, 0, 1], 2)
  expect zones_file(village, plan)
    == "\u{feff}stop,zone\r\n役場,1\r\n\"'=School\",\"1\"\r\n\"Clinic, east\",2\r\n"
  expect prices_file(village, plan) == "\u{feff}zone,1,2\r\n1,200,300\r\n2,300,\r\n"
  expect changes_file(village, plan.changes(village.journeys))
    == "\u{feff}from,to,old_fare,new_fare,trips,yearly_cost\r\n"
      + "役場,\"Clinic, east\",1500,300,40,48000\r\n"
      + "\"Clinic, east\",役場,400,300,0,0\r\n"
}

test "a named zone is guarded like a stop, and the numbers skip the names" {
  var village = small_village()
  requests: List<Request> = [Request { zone: "=Top" }, Request {}, Request { zone: "１" }]
  village.placing = Placing { requests, zone_names: ["１", "=Top"] }
  plan = Plan.fit(village, [0, 1, 2], 3)
  expect csv.rows(zones_file(village, plan), ',').map(row => row[1]) == ["zone", "'=Top", "2", "１"]
  prices = csv.rows(prices_file(village, plan), ',')
  expect prices[0][1..] == ["'=Top", "2", "１"] and prices[1..].map(row => row[0]) == prices[0][1..]
}

test "the summary adds up the cost, and doesn't call a plan the best unless it's known to be" {
  village = small_village()
  found = Found {
    plan: Plan.fit(village, [0, 0, 1], 2),
    group_count: 3,
    uneven_count: 0,
    is_best: false,
  }

  expect summary(village, found, found.plan.changes(village.journeys)).lines() == [
    "3 stops in 3 groups with matching fares became 2 zones.",
    "Cheaper journeys:   2 of 4",
    "Protected journeys: 1 kept",
    "Yearly cost:        ¥48,000 (income goes from ¥64,100 to ¥16,100)",
    "This is the best that the search found. Another choice of zones might lose less.",
  ]
}

test "a refusal lists the protected journeys that are in the way" {
  changes: List<Change> = [Change { journey: to_clinic, new_fare: 300 }]
  expect refusal_message(small_village(), Refusal { obstacle: :none_found, changes }, 2).lines()
    == [
      "could not fit the protected journeys into 2 zones, so nothing was written.",
      "The search found no way, though there may be one. The nearest plan found would cut:",
      "  役場 → Clinic, east: ¥1,500 to ¥300",
    ]
}
