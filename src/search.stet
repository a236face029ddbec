// Finds a plan for a village, or says which protected journeys are in the way.
import ./improving
import ./layout { Layout }
import ./loss { Grid, no_loss }
import ./merging
import ./plan { Change, Plan, Zone, ZoneLimit }
import ./village { Village }

// How much work a search may do. This takes a few seconds.
const usual_steps = 1_000_000_000

pub data Found {
  plan: Plan,
  group_count: Size,  // how many groups of stops have matching fares
  is_best: Bool,      // whether it's certain that no other plan loses less
}

pub type Obstacle =
  | cheaper_way_back  // No number of zones would help.
  | none_found        // There may be a plan, but the search didn't come across one.

// `changes` are the protected journeys that the nearest plan would make cheaper.
pub data Refusal { obstacle: Obstacle, changes: List<Change> }

pub fn find_plan(village: Village, limit: ZoneLimit, max_steps: Int = usual_steps) -> Found {
  claim if succeeds { result.plan.keeps_promises(village, limit) }

  stops = Grid.of_stops(village)
  group_of = merging.matching_groups(stops)
  group_count = Set.of(group_of).size

  // With a zone for each group, only a cheaper way back can cut a fare.
  _ = Plan.fit(village, group_of, max(group_count, 1)) catch unfit {
    fail Refusal { obstacle: :cheaper_way_back, changes: unfit.changes }
  }

  (zone_of, is_best) = choose_zones(stops, group_of, min(limit, group_count), max_steps)
  plan = Plan.fit(village, zone_of, limit) catch unfit {
    fail Refusal { obstacle: :none_found, changes: unfit.changes }
  }

  Found { plan, group_count, is_best }
}

// Returns each stop's zone, and whether it's certain that no other choice loses less.
fn choose_zones(
  stops: Grid,
  group_of: [Zone],
  count: ZoneLimit,
  max_steps: Int,
) -> (List<Zone>, Bool) {
  merged = merging.merge_groups(stops, group_of, count)
  start = Layout.new(stops, merged.map(zone => some(zone)), count)
  best = improving.improve(stops, start, max_steps)
  (merging.numbered_in_order(best.finished_zones()), best.loss == no_loss)
}
