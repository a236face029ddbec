import ./samples { village_of }
import ./village { Journey }

// Four stops along a road, with 100 yen for each step.
fn road() -> Village { village_of(4, (a, b) => 100 * (b - a)) }

test "spare zones aren't used" {
  found = find_plan(village_of(5, (_, _) => 300), 3)
  expect found.plan.zone_of == [0, 0, 0, 0, 0] and found.group_count == 1 and found.is_best
}

fn new_fare_from_end_to_end(village: Village) -> Int? {
  plan = find_plan(village, 3).plan
  try plan.price(plan.zone_of[0], plan.zone_of[3])
}

test "a busy journey keeps its fare, and so does a protected one with no riders" {
  var village = road()
  edit end_to_end =
    village.journeys.first_where(journey => journey.fare == 300) else panic("0 to 3")
  end_to_end = each(
    Journey { ..end_to_end, trips: 1000 },
    Journey { ..end_to_end, trips: 0, is_protected: true },
  )

  expect new_fare_from_end_to_end(road()) == 200
  expect new_fare_from_end_to_end(village) == 300
}

test "a protected journey that's dearer than the way back never fits" {
  uphill = Journey { from: 0, to: 1, fare: 300, is_protected: true }
  village = Village { stops: ["A", "B"], journeys: [uphill, Journey { from: 1, to: 0, fare: 200 }] }
  expect find_plan(village, each(1, 2, 9)) fails Refusal {
    obstacle: :cheaper_way_back,
    changes: [Change { new_fare: 200, .. }],
  }
}
