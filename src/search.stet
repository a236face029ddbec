// Finds a plan for a village, or says which protected journeys are in the way.
import ./exhausting { Outcome }
import ./improving
import ./layout { Layout }
import ./loss { Grid }
import ./merging
import ./plan { Change, Plan, Zone, ZoneLimit, count_zones, is_zoning }
import ./village { Village }

// How much work a search may do. This takes a few seconds.
const usual_steps = 1_000_000_000

pub data Found {
  plan: Plan,
  group_count: Size,   // how many groups of stops have matching fares
  uneven_count: Size,  // how many journeys cost more than the way back
  is_best: Bool,       // whether it's certain that no other plan loses less
}

pub type Obstacle =
  | cheaper_way_back  // No number of zones would help.
  | too_few_zones     // Every choice of this many zones was ruled out.
  | none_found        // There may be a plan, but the search didn't come across one.

// `changes` are the protected journeys that the nearest plan would make cheaper.
pub data Refusal { obstacle: Obstacle, changes: List<Change> }

// It can't reach a clock or real randomness, so the same village always gets the same plan.
pub fn find_plan(village: Village, limit: ZoneLimit, max_steps: Int = usual_steps) -> Found
    uses nothing {
  proved require village.is_well_formed()
  claim if succeeds { result.plan.keeps_promises(village, limit) }

  stops = Grid.of_stops(village)
  group_of = merging.matching_groups(stops)
  group_count = count_zones(group_of)

  // With a zone for each group, only a cheaper way back can cut a fare.
  grouped = Plan.fit(village, group_of, max(group_count, 1)) catch unfit {
    fail Refusal { obstacle: :cheaper_way_back, changes: unfit.changes }
  }

  outcome = choose_zones(stops, group_of, min(limit, group_count), max_steps)
  zone_of = merging.numbered_in_order(outcome.best.finished_zones())
  plan = Plan.fit(village, zone_of, limit) catch unfit {
    obstacle: Obstacle = if outcome.is_complete { :too_few_zones } else { :none_found }
    fail Refusal { obstacle, changes: unfit.changes }
  }

  uneven_count = grouped.changes(village.journeys).size
  Found { plan, group_count, uneven_count, is_best: outcome.is_complete }
}

fn choose_zones(stops: Grid, group_of: [Zone], count: ZoneLimit, max_steps: Int) -> Outcome {
  proved require stops.size > 0, is_zoning(group_of, stops.size, stops.size)
  claim result.best.is_for(stops, count), result.best.is_finished()

  merged = merging.merge_groups(stops, group_of, count)
  start = Layout.new(stops, merged.map(zone => some(zone)), count)
  exhausting.search(stops, improving.improve(stops, start, max_steps), max_steps / 2)
}
