import ./placing { Placing, Request }
import ./plan { Change }
import ./samples {
  FewStops, FewZones, each_stop_alone, model_fare, model_least_loss, model_loss, random_village,
  village_of, village_of_hamlets, with_placed_stops,
}
import ./village { Journey, max_fare, max_yearly_trips }

// Four stops along a road, with 100 yen from each to the next.
fn road() -> Village { village_of(4, (a, b) => 100 * (b - a)) }

test "spare zones aren't used" {
  found = find_plan(village_of(5, (_, _) => 300), 3)
  expect found.plan.zone_of == [0, 0, 0, 0, 0] and found.group_count == 1 and found.is_best
}

fn new_fare_from_end_to_end(village: Village) -> Int? {
  plan = find_plan(village, 3).plan
  try plan.price(plan.zone_of[0], plan.zone_of[3])
}

test "a busy journey keeps its fare, and so does a protected one with no riders" {
  var village = road()
  edit end_to_end =
    village.journeys.first_where(journey => journey.fare == 300) else panic("0 to 3")
  end_to_end = each(
    Journey { ..end_to_end, trips: 1000 },
    Journey { ..end_to_end, trips: 0, is_protected: true },
  )

  expect new_fare_from_end_to_end(road()) == 200
  expect new_fare_from_end_to_end(village) == 300
}

test "a protected journey that's dearer than the way back never fits" {
  uphill = Journey { from: 0, to: 1, fare: 300, is_protected: true }
  village = Village { stops: ["A", "B"], journeys: [uphill, Journey { from: 1, to: 0, fare: 200 }] }
  expect find_plan(village, each(1, 2, 9)) fails Refusal {
    obstacle: :cheaper_way_back,
    changes: [Change { new_fare: 200, .. }],
  }
}

fn model_obstacle(village: Village) -> Obstacle {
  alone = each_stop_alone(village)
  if model_loss(samples.without_step(village), alone).0 > 0 { return :cheaper_way_back }
  if model_loss(village, alone).0 > 0 { return :price_step }
  fits_with_more_zones = samples.allowed_zonings(village, village.stops.size)
    .any(zone_of => model_loss(village, zone_of).0 == 0)
  if fits_with_more_zones { :too_few_zones } else { :placed_stops }
}

fn expect_the_models_plan(village: Village, limit: ZoneLimit, max_work: Int) {
  least = model_least_loss(village, limit)
  found = find_plan(village, limit, max_work) catch refusal {
    expect least is none and not refusal.changes.is_empty()
    expect refusal.obstacle == model_obstacle(village)
    return
  }

  zone_of = found.plan.zone_of
  expect samples.model_obeys(village, zone_of)
  expect found.is_best and least == model_loss(village, zone_of)
  expect Set.of(zone_of).size == found.plan.zone_count() and found.plan.zone_count() <= limit
  changes = village.journeys.map(journey => Change {
    journey,
    new_fare: model_fare(village, zone_of, journey),
  })

  expect found.plan.changes(village.journeys)
    == changes.filter(change => change.new_fare != change.journey.fare)
}

test "a small village gets the best plan there is, or a true refusal" (
  size: FewStops,
  limit: FewZones,
  seed: Int,
) {
  set_time_limit(120s)
  expect_the_models_plan(random_village(size, seed), limit, 50_000)
}

test "with placed stops, it gets the best plan that obeys them, or a true refusal" (
  size: FewStops,
  limit: FewZones,
  seed: Int,
) {
  set_time_limit(120s)
  village = with_placed_stops(random_village(size, seed), limit, seed)
  expect_the_models_plan(village, limit, 50_000)
}

test "with a step, it gets the plan that loses least at the rounded prices, or a true refusal" (
  size: FewStops,
  limit: FewZones,
  seed: Int,
) {
  set_time_limit(120s)
  village = samples.with_price_step(random_village(size, seed), seed)
  expect_the_models_plan(village, limit, 50_000)
}

test "with a step and placed stops, it gets the best plan for both, or a true refusal" (
  size: FewStops,
  limit: FewZones,
  seed: Int,
) {
  set_time_limit(120s)
  village = with_placed_stops(random_village(size, seed), limit, seed)
  expect_the_models_plan(samples.with_price_step(village, seed), limit, 50_000)
}

test "a protected fare that isn't a multiple of the step never fits" {
  var village = Village { ..road(), asked_step: 40 }
  for edit journey in village.journeys { journey.is_protected = journey.from == 0 }
  expect find_plan(village, each(1, 4, 9)) fails Refusal {
    obstacle: :price_step,
    changes: [Change { new_fare: 80, .. }, Change { new_fare: 280, .. }],
  }
}

test "a journey is dearer than its way back by the fares as typed" {
  var village = Village { ..village_of(3, (_, _) => 380), asked_step: 100 }
  village.journeys[0].fare = 390
  found = find_plan(village, 3)
  expect found.uneven_count == 1 and found.group_count == 1 and found.plan.price(0, 0) == 300
}

fn placed(village: Village, request: fn(Int) -> Request) -> Village {
  requests = List.filled_by(village.stops.size, stop => request(stop))
  zone_names = Set.of(requests.filter_map(each_request => each_request.zone)).keys()
  Village { ..village, placing: Placing { requests, zone_names } }
}

test "the only choice is certain, even with no work allowed for the search" {
  village = village_of(30, (a, b) => 100 * (b - a))
  (asked, limit) = each(
    (placed(village, stop => Request { zone: "Z{stop % 4}" }), 9),
    (
      placed(village, stop => Request {
        hamlet: "H{stop % 4}",
        zone: if stop < 4 { some("Z{stop}") } else { none },
      }),
      4,
    ),
    (placed(village, _ => Request { hamlet: "All" }), 9),
    (placed(village, _ => Request {}), 1),
  )

  expect find_plan(asked, limit, max_work: 0).is_best
}

test "a file that rules out no plan changes no zone" (limit: FewZones, named: u8, seed: Int) {
  village = village_of_hamlets(14, 6, 0, seed)
  asked =
    placed(village, stop => if stop == named % 16 { Request { zone: "A" } } else { Request {} })
  expect find_plan(asked, limit, 10_000).plan == find_plan(village, limit, 10_000).plan
}

// Numbers the groups of matching stops, in a village whose fares are the same both ways.
fn model_groups(village: Village) -> List<Size> {
  fares = Map.of(village.journeys, journey => ((journey.from, journey.to), journey.fare))
  stops = each_stop_alone(village)
  firsts = stops.map(
    a => stops.find_where(b => stops.all(other => {
      other == a or other == b or fares.get((a, other)) == fares.get((b, other))
    })) else panic("a stop matches itself")
  )

  founders = Set.of(firsts).keys()
  firsts.map(first => founders.find(first) else panic("it's there"))
}

type ManyStops = Int where 12 <= it <= 24
type FewHamlets = Int where 4 <= it <= 6

// The work allowed is enough to try every choice for the groups, but seldom for the stops.
test "matching stops are only parted to beat every plan that keeps them together" (
  size: ManyStops,
  hamlets: FewHamlets,
  limit: FewZones,
  seed: Int,
) {
  set_time_limit(120s)
  village = village_of_hamlets(size, hamlets, 2, seed)
  group_of = model_groups(village)
  group_count = Set.of(group_of).size
  together = samples.all_zonings(group_count, limit)
      .map(zone_of => model_loss(village, group_of.map(group => zone_of[group])))
      .min()
    else panic("one zone is a choice")
  found = find_plan(village, limit, 10_000) catch _ {
    expect together.0 > 0
    return
  }

  zone_of = found.plan.zone_of
  pieces = Set.of(each_stop_alone(village).map(stop => (group_of[stop], zone_of[stop])))
  loss = model_loss(village, zone_of)
  expect if pieces.size > group_count { loss < together } else { loss <= together }
}

test "a search that's cut short doesn't claim to be sure" {
  var village = road()
  expect not find_plan(village, 2, max_work: 0).is_best
  for edit journey in village.journeys { journey.is_protected = true }
  expect find_plan(village, 2, max_work: 0) fails Refusal { obstacle: :none_found, .. }
  expect find_plan(village, 2) fails Refusal { obstacle: :too_few_zones, .. }
}

test "the highest fare and the most trips don't overflow" {
  var extreme = village_of(5, (a, b) => if b - a == 1 { 0 } else { max_fare })
  extreme.journeys[1].trips = max_yearly_trips - (extreme.journeys.size - 1)
  expect_the_models_plan(extreme, each(1, 2, 3), 50_000)
}

test "matching stops follow one of theirs that's placed, and take no spare zone" {
  // Stops 0 to 3 match, and stop 4 is dearer. Stops 2 and 3 lose nothing by joining either name.
  village = village_of(5, (_, b) => if b == 4 { 500 } else { 200 })
  names: List<Text?> = ["North", "South", none, none, "North"]
  zone_of = find_plan(placed(village, stop => Request { zone: names[stop] }), 5).plan.zone_of
  expect Set.of(zone_of).size == 2 and zone_of[2] == zone_of[3]
}

// The pairs of matching stops that share a zone. Stops match if sharing one changes no fare.
fn joined_pairs(village: Village, zone_of: [Size]) -> Set<(Int, Int)> {
  alone = each_stop_alone(village)
  var pairs = Set<(Int, Int)>()
  for a in alone {
    for b in alone[..a] {
      if zone_of[a] != zone_of[b] { continue }
      shared = alone.map(stop => if stop == a { b } else { stop })
      if model_loss(village, shared) == model_loss(village, alone) { _ = pairs.add((a, b)) }
    }
  }

  pairs
}

type FewGroups = Int where 2 <= it <= 4

test "no plan that's as good and obeys the file joins more of the matching stops" (
  groups: FewGroups,
  limit: FewZones,
  seed: Int,
) {
  set_time_limit(120s)
  village = with_placed_stops(village_of_hamlets(7, groups, 0, seed), limit, seed)
  zone_of = find_plan(village, limit, 1_000_000).plan.zone_of
  (loss, joined) = (model_loss(village, zone_of), joined_pairs(village, zone_of))
  for other in samples.allowed_zonings(village, limit) {
    if model_loss(village, other) > loss { continue }
    expect model_loss(village, other) == loss
    also_joined = joined_pairs(village, other)
    expect also_joined == joined or not also_joined.has_all(joined)
  }
}
