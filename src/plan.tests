const to_clinic = Journey { from: 0, to: 2, fare: 500, trips: 40 }

fn village_with(journey: Journey) -> Village {
  Village {
    stops: ["Hall", "School", "Clinic"],
    journeys: [
      Journey { from: 0, to: 1, fare: 200, trips: 7 },
      journey,
      Journey { from: 2, to: 1, fare: 300, trips: 9 },
    ],
  }
}

test "a pair of zones costs the lowest old fare between them, in either direction" {
  plan = Plan.fit(village_with(to_clinic), [0, 0, 1], 2)
  expect plan.zone_count() == 2
  expect plan.price(0, 0) == 200 and plan.price(0, 1) == 300 and plan.price(1, 0) == 300
  expect plan.price(1, 1) is none
}

test "a changed journey is listed with its yearly cost" {
  village = village_with(to_clinic)
  changes = Plan.fit(village, [0, 0, 1], 2).changes(village.journeys)
  expect changes == [Change { journey: to_clinic, new_fare: 300 }]
  expect changes[0].yearly_cost() == 8_000
  expect village.yearly_income() == 24_100
}

test "zones that would change a protected fare are refused" {
  protected = Journey { ..to_clinic, is_protected: true }
  village = village_with(protected)
  expect Plan.fit(village, [0, 0, 1], 2) fails Unfit { changes: [Change { new_fare: 300, .. }] }
  expect Plan.fit(village, [0, 1, 2], 3).changes(village.journeys).is_empty()
}

test "a price is rounded down to the step, and its changes go by the fares as typed" {
  village = Village { ..village_with(to_clinic), asked_step: 200 }
  plan = Plan.fit(village, [0, 0, 1], 2)
  expect plan.price(0, 0) == 200 and plan.price(0, 1) == 200 and plan.price(1, 1) is none
  expect plan.changes(village.journeys).map(change => change.yearly_cost()) == [12_000, 900]
}
