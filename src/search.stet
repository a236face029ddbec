// Finds a plan for a village, by running the stages of the search in turn.
import ./exhausting { Outcome }
import ./improving
import ./layout { Layout }
import ./loss { Grid }
import ./merging
import ./placing { Blocks }
import ./plan { Plan }
import ./refusals { Obstacle, Refusal }
import ./rejoining
import ./village { Village }
import ./zoning { Zone, ZoneLimit, count_zones, is_zoning, keeps_pins, numbered_in_order }

// How much work a search may do. This takes a few seconds.
const usual_work = 1_000_000_000

pub data Found {
  plan: Plan,
  group_count: Size,   // how many groups of stops have matching fares
  uneven_count: Size,  // how many journeys cost more than the way back
  is_best: Bool,       // whether it's certain that no other plan loses less
}

// It can't reach a clock or real randomness, so the same village always gets the same plan.
pub fn find_plan(village: Village, limit: ZoneLimit, max_work: Int = usual_work) -> Found
    uses nothing {
  proved require village.is_well_formed(), village.can_be_placed(limit)
  claim if succeeds { result.plan.keeps_promises(village, limit) }
  claim if succeeds { village.allows(result.plan.zone_of) }
  claim if succeeds {
    result.uneven_count == village.journeys.count(journey => village.is_uneven(journey))
  }

  claim if fails refusal { refusal.is_true_of(village, limit) }

  // A refusal blames the first of these that fails, then the placed stops, and only then the zones.
  uneven = refusals.uneven_fares(village)
  refusals.check_ways_back(village, uneven)
  refusals.check_price_step(village)

  stops = Grid.of_stops(village)
  group_of = merging.matching_groups(stops)
  group_count = count_zones(group_of)
  Outcome { zone_of, is_best, .. } = if village.placing is some(asked) {
    blocks = asked.blocks()
    refusals.check_placed_stops(village, blocks)
    choose_for_blocks(stops, group_of, blocks, limit, max_work)
  } else {
    choose_zones(stops, group_of, min(limit, group_count), max_work)
  }

  plan = Plan.fit(village, numbered_in_order(zone_of), limit) catch unfit {
    obstacle: Obstacle = if is_best { :too_few_zones } else { :none_found }
    fail Refusal { obstacle, changes: unfit.changes }
  }

  Found { plan, group_count, uneven_count: uneven.size, is_best }
}

// Searches as if each block were one stop. The outcome has a zone for each stop.
fn choose_for_blocks(
  stops: Grid,
  group_of: [Zone],
  blocks: Blocks,
  limit: ZoneLimit,
  max_work: Int,
) -> Outcome {
  proved require stops.size > 0, group_of.size == stops.size
  proved require blocks.is_for(stops.size), blocks.pinned <= limit
  claim is_zoning(result.zone_of, stops.size, limit), blocks.are_kept_by(result.zone_of)

  var units =
    stops.between_sets(blocks.of_stop.map(block => some(block)), blocks.count, blocks.pinned)

  // The searches can then stop as soon as they lose no more than the blocks themselves do.
  units.write_off_loss()
  matching = merging.matching_groups(units)
  count = min(limit, count_zones(matching))
  var outcome = choose_zones(units, matching, count, max_work)

  // If each block is one stop and none is pinned, that was the very search that's made with no
  // placed stops. It parts matching stops only for a gain, and rejoining could change its plan,
  // which a file that rules out nothing shouldn't do.
  rules_out_nothing = blocks.count == stops.size and blocks.pinned == 0
  if not rules_out_nothing {
    outcome =
      rejoining.rejoin(units, outcome, count, matching_pairs(group_of, blocks), max_work / 2)
  }

  // One zone leaves no choice, though in a large village the work runs out before that's shown.
  if limit == 1 { outcome.is_best = true }
  outcome.for_members(blocks.of_stop)
}

// The blocks of each two stops that match.
fn matching_pairs(group_of: [Zone], blocks: Blocks) -> List<rejoining.Pair> {
  proved require blocks.is_for(group_of.size)
  claim every pair in result { pair.0 < blocks.count and pair.1 < blocks.count }

  var pairs = List<rejoining.Pair>()
  for a, group in group_of {
    for b, other in group_of {
      if group == other { pairs.push((blocks.of_stop[a], blocks.of_stop[b])) }
    }
  }

  pairs
}

// Zones the groups first, and then the units, which are stops or blocks. Neither stage takes zones
// that aren't better than those it was given, so matching units are only parted for a gain.
fn choose_zones(units: Grid, group_of: [Zone], count: ZoneLimit, max_work: Int) -> Outcome {
  proved require units.size > 0, is_zoning(group_of, units.size, units.size)
  proved require units.pinned <= count, keeps_pins(group_of, units.pinned)
  claim result.is_for(units, count)

  groups =
    units.between_sets(group_of.map(group => some(group)), count_zones(group_of), units.pinned)
  unparted = refine(groups, merging.merge_groups(groups, count), count, max_work)
  if groups.size == units.size { return unparted }
  refine(units, unparted.for_members(group_of).zone_of, count, max_work)
}

// Looks for better zones than `zone_of`.
fn refine(units: Grid, zone_of: [Zone], count: ZoneLimit, max_work: Int) -> Outcome {
  proved require units.size > 0,
    is_zoning(zone_of, units.size, count),
    keeps_pins(zone_of, units.pinned)
  claim result.is_for(units, count)

  start = Layout.new(units, zone_of.map(zone => some(zone)), count)
  exhausting.search(units, improving.improve(units, start, max_work), max_work / 2)
}
