// Finds a plan for a village, or says which protected journeys are in the way.
import ./exhausting { Outcome }
import ./improving
import ./layout { Layout }
import ./loss { Grid }
import ./merging
import ./plan { Change, Plan, Zone, ZoneLimit, are_in_the_way, count_zones, is_zoning }
import ./village { Village }

// How much work a search may do. This takes a few seconds.
const usual_steps = 1_000_000_000

pub data Found {
  plan: Plan,
  group_count: Size,   // how many groups of stops have matching fares
  uneven_count: Size,  // how many journeys cost more than the way back
  is_best: Bool,       // whether it's certain that no other plan loses less
}

pub type Obstacle =
  | cheaper_way_back  // No number of zones would help.
  | too_few_zones     // Every choice of this many zones was ruled out.
  | none_found        // There may be a plan, but the search didn't come across one.

// `changes` are the protected journeys that the nearest plan would make cheaper.
pub data Refusal { obstacle: Obstacle, changes: List<Change> }

// Whether `changes` has just the protected journeys that cost more than the way back, each with the
// fare of the way back.
spec fn blames_ways_back(changes: [Change], village: Village) -> Bool {
  (every change in changes {
    village.journeys.has(change.journey)
      and change.journey.is_protected
      and change.new_fare < change.journey.fare
      and any back in village.journeys {
        back.is_way_back_of(change.journey) and back.fare == change.new_fare
      }
  })
    and every journey in village.journeys {
      if journey.is_protected and village.is_uneven(journey) {
        any change in changes { change.journey == journey }
      }
    }
}

// All that a refusal says, apart from whether every other choice of zones was ruled out.
pub spec fn Refusal.is_true_of(self, village: Village, limit: ZoneLimit) -> Bool {
  match @obstacle {
    :cheaper_way_back => blames_ways_back(@changes, village)
    :too_few_zones | :none_found => (every journey in village.journeys {
      not (journey.is_protected and village.is_uneven(journey))
    })
      and any nearest: List<Zone> {
        is_zoning(nearest, village.stops.size, limit)
          and are_in_the_way(@changes, village.journeys, nearest)
      }
  }
}

// It can't reach a clock or real randomness, so the same village always gets the same plan.
pub fn find_plan(village: Village, limit: ZoneLimit, max_steps: Int = usual_steps) -> Found
    uses nothing {
  proved require village.is_well_formed()
  claim if succeeds { result.plan.keeps_promises(village, limit) }
  claim if succeeds {
    result.uneven_count == village.journeys.count(journey => village.is_uneven(journey))
  }

  // A refusal names a journey, and each that it names is protected and would be cut.
  claim if fails refusal {
    refusal.changes.size > 0 and every change in refusal.changes {
      village.journeys.has(change.journey)
        and change.journey.is_protected
        and change.new_fare < change.journey.fare
    }
  }

  claim if fails refusal { refusal.is_true_of(village, limit) }

  uneven_count = count_uneven(village)
  stops = Grid.of_stops(village)
  group_of = merging.matching_groups(stops)
  group_count = count_zones(group_of)
  outcome = choose_zones(stops, group_of, min(limit, group_count), max_steps)
  zone_of = merging.numbered_in_order(outcome.best.finished_zones())
  plan = Plan.fit(village, zone_of, limit) catch unfit {
    obstacle: Obstacle = if outcome.is_complete { :too_few_zones } else { :none_found }
    fail Refusal { obstacle, changes: unfit.changes }
  }

  Found { plan, group_count, uneven_count, is_best: outcome.is_complete }
}

// Counts the journeys that cost more than the way back, and fails if one of those is protected.
fn count_uneven(village: Village) -> Size {
  proved require village.is_well_formed()
  claim if succeeds {
    result == village.journeys.count(journey => village.is_uneven(journey))
  }

  claim fails
    == any journey in village.journeys { journey.is_protected and village.is_uneven(journey) }
  claim if fails refusal {
    refusal.obstacle is :cheaper_way_back
      and refusal.changes.size > 0
      and blames_ways_back(refusal.changes, village)
  }

  // With a zone for each stop, only a cheaper way back can cut a fare.
  alone = List.filled_by(village.stops.size, stop => Zone(stop))
  plan = Plan.fit(village, alone, alone.size) catch unfit {
    fail Refusal { obstacle: :cheaper_way_back, changes: unfit.changes }
  }

  prove every journey in village.journeys {
    plan.charge(journey) == journey.fare or village.is_uneven(journey)
  }

  prove every journey in village.journeys {
    (plan.charge(journey) != journey.fare) == village.is_uneven(journey)
  }

  plan.changes(village.journeys).size
}

fn choose_zones(stops: Grid, group_of: [Zone], count: ZoneLimit, max_steps: Int) -> Outcome {
  proved require stops.size > 0, is_zoning(group_of, stops.size, stops.size)
  claim result.best.is_for(stops, count), result.best.is_finished()

  merged = merging.merge_groups(stops, group_of, count)
  start = Layout.new(stops, merged.map(zone => some(zone)), count)
  exhausting.search(stops, improving.improve(stops, start, max_steps), max_steps / 2)
}
