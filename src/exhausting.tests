import ./samples { FewStops, each_stop_alone, model_least_loss, model_loss, random_village }

type FewZones = Int where 1 <= it <= 4

// The other searches usually hand this one the best layout already, so here it gets the worst.
test "it finds the best layout from the worst" (size: FewStops, limit: FewZones, seed: Int) {
  set_time_limit(120s)
  var village = random_village(size, seed)

  // The command refuses a protected journey that's dearer than the way back before it searches.
  for at in 0..village.journeys.size {
    journey = village.journeys[at]
    if samples.model_fare(village, each_stop_alone(village), journey) < journey.fare {
      village.journeys[at].is_protected = false
    }
  }

  stops = Grid.of_stops(village)
  worst = Layout.new(stops, List.filled_by(size, _ => some(Zone(0))), limit)
  outcome = search(stops, worst, 1_000_000)
  loss = model_loss(village, outcome.best.finished_zones())
  expect outcome.is_complete
  expect model_least_loss(village, limit) == if loss.0 == 0 { some(loss) } else { none }
}
