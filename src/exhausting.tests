import ./samples {
  FewStops, FewZones, are_apart, each_stop_alone, model_least_loss, model_loss, random_village,
}

// The other searches usually hand this one the best layout already, so here it gets the worst.
// Returns whether it's sure of its answer, which then has to be the best.
fn search_from_the_worst(size: FewStops, limit: FewZones, seed: Int, max_work: Int) -> Bool {
  var village = random_village(size, seed)

  // The command refuses a protected journey that's dearer than the way back before it searches.
  for at in 0..village.journeys.size {
    journey = village.journeys[at]
    if samples.model_fare(village, each_stop_alone(village), journey) < journey.fare {
      village.journeys[at].is_protected = false
    }
  }

  stops = Grid.of_stops(village)
  worst = Layout.new(stops, List.filled_by(size, _ => some(Zone(0))), limit)
  outcome = search(stops, worst, max_work)
  loss = model_loss(village, outcome.zone_of)
  if outcome.is_best {
    expect model_least_loss(village, limit) == if loss.0 == 0 { some(loss) } else { none }
  }

  outcome.is_best
}

test "it finds the best layout from the worst" (size: FewStops, limit: FewZones, seed: Int) {
  set_time_limit(120s)
  expect search_from_the_worst(size, limit, seed, 1_000_000)
}

type LittleWork = Int where 0 <= it <= 2_000

test "wherever its work runs out, it's only sure of the best layout" (
  size: FewStops,
  limit: FewZones,
  seed: Int,
  max_work: LittleWork,
) {
  set_time_limit(120s)
  _ = search_from_the_worst(size, limit, seed, max_work)
}

test "it finds the best layout that keeps the pinned stops apart" (
  size: FewStops,
  limit: FewZones,
  pins: FewZones,
  seed: Int,
) {
  set_time_limit(120s)
  var village = random_village(size, seed)
  for edit journey in village.journeys { journey.is_protected = false }
  pinned = min(pins, min(limit, size))
  each_alone = each_stop_alone(village).map(stop => some(stop))
  stops = Grid.of_stops(village).between_sets(each_alone, size, pinned)
  start = Layout.new(stops, List.filled_by(size, stop => some(Zone(stop % pinned))), limit)
  outcome = search(stops, start, 1_000_000)
  zone_of = outcome.zone_of
  allowed = samples.all_zonings(size, limit).filter(other => are_apart(other, pinned))
  expect outcome.is_best and are_apart(zone_of, pinned)
  expect allowed.map(other => model_loss(village, other)).min() == model_loss(village, zone_of)
}
