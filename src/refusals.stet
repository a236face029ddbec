// Says why there's no plan, and which protected journeys are in the way. The checks here find the
// obstacles that need no search.
import ./placing { Blocks }
import ./plan { Change, Plan, are_in_the_way }
import ./village { Village }
import ./zoning { Zone, ZoneLimit, is_zoning }

pub type Obstacle =
  | cheaper_way_back  // No number of zones would help.
  | price_step        // No number of zones would help, while prices go in these steps.
  | placed_stops      // No number of zones would help, while the placed stops are kept.
  | too_few_zones     // Every choice of this many zones was ruled out.
  | none_found        // There may be a plan, but the search didn't come across one.

// `changes` are the protected journeys that would be cut. With the first three obstacles, they're
// those that the obstacle itself cuts, each with the fare that it allows. With the last two,
// they're those that the nearest plan found would cut, each with its price there.
pub data Refusal { obstacle: Obstacle, changes: List<Change> }

spec fn is_cut_to_way_back(change: Change, village: Village) -> Bool {
  village.journeys.has(change.journey)
    and change.new_fare < change.journey.fare
    and any back in village.journeys {
      back.is_way_back_of(change.journey) and back.fare == change.new_fare
    }
}

// Whether `changes` has just the protected journeys that cost more than the way back, each with the
// fare of the way back.
spec fn blames_ways_back(changes: [Change], village: Village) -> Bool {
  (every change in changes {
    change.journey.is_protected and is_cut_to_way_back(change, village)
  })
    and every journey in village.journeys {
      if journey.is_protected and village.is_uneven(journey) {
        any change in changes { change.journey == journey }
      }
    }
}

spec fn protects_nothing_uneven(village: Village) -> Bool {
  every journey in village.journeys { not (journey.is_protected and village.is_uneven(journey)) }
}

// Whether `changes` has just the protected journeys whose fares aren't multiples of the step, each
// with its fare rounded down.
spec fn blames_step(changes: [Change], village: Village) -> Bool {
  (every change in changes {
    village.journeys.has(change.journey)
      and change.journey.is_protected
      and village.is_off_step(change.journey)
      and change.new_fare == change.journey.rounded_fare(village.price_step())
  })
    and every journey in village.journeys {
      if journey.is_protected and village.is_off_step(journey) {
        any change in changes { change.journey == journey }
      }
    }
}

// Whether every protected fare would be kept if each stop had a zone to itself.
spec fn fits_with_each_stop_alone(village: Village) -> Bool {
  protects_nothing_uneven(village) and every journey in village.journeys {
    not (journey.is_protected and village.is_off_step(journey))
  }
}

// All that a refusal says, apart from whether every other choice of zones was ruled out. Whatever
// the obstacle, it names a journey, and each that it names is protected and would be cut.
pub spec fn Refusal.is_true_of(self, village: Village, limit: ZoneLimit) -> Bool {
  @changes.size > 0 and match @obstacle {
    :cheaper_way_back => blames_ways_back(@changes, village)
    :price_step => protects_nothing_uneven(village) and blames_step(@changes, village)
    :placed_stops => fits_with_each_stop_alone(village)
      and village.placing is some(asked)
      and any finest: List<Zone> {
        asked.forces(finest) and are_in_the_way(@changes, village, finest)
      }
    :too_few_zones | :none_found => fits_with_each_stop_alone(village) and any nearest: List<Zone> {
      is_zoning(nearest, village.stops.size, limit)
        and village.allows(nearest)
        and are_in_the_way(@changes, village, nearest)
    }
  }
}

// The journeys that cost more than the way back, each with the fare of the way back.
pub fn uneven_fares(village: Village) -> List<Change> {
  proved require village.is_well_formed()
  claim result.size == village.journeys.count(journey => village.is_uneven(journey))
  claim are_uneven_fares(result, village)

  // With a zone for each stop and no rounding, only a cheaper way back can cut a fare.
  alone = List.filled_by(village.stops.size, stop => Zone(stop))
  plan = Plan.priced(village.journeys, alone, step: 1)
  prove every journey in village.journeys {
    plan.charge(journey) == journey.fare or village.is_uneven(journey)
  }

  prove every journey in village.journeys {
    (plan.charge(journey) != journey.fare) == village.is_uneven(journey)
  }

  plan.changes(village.journeys)
}

// Whether `changes` has just the journeys that cost more than the way back, each with the fare of
// the way back.
pub spec fn are_uneven_fares(changes: [Change], village: Village) -> Bool {
  (every change in changes { is_cut_to_way_back(change, village) })
    and every journey in village.journeys {
      if village.is_uneven(journey) {
        any change in changes { change.journey == journey }
      }
    }
}

// Fails if a protected journey is one of the uneven ones, since it shares its price with the way
// back.
pub fn check_ways_back(village: Village, uneven: [Change]) {
  proved require are_uneven_fares(uneven, village)
  claim fails
    == any journey in village.journeys { journey.is_protected and village.is_uneven(journey) }
  claim if fails refusal {
    refusal.obstacle is :cheaper_way_back
      and refusal.changes.size > 0
      and blames_ways_back(refusal.changes, village)
  }

  changes = uneven.filter(change => change.journey.is_protected)
  if not changes.is_empty() { fail Refusal { obstacle: :cheaper_way_back, changes } }
}

// Fails if a protected fare isn't a multiple of the step, since no price could then keep it.
pub fn check_price_step(village: Village) {
  claim fails
    == any journey in village.journeys { journey.is_protected and village.is_off_step(journey) }
  claim if fails refusal {
    refusal.obstacle is :price_step
      and refusal.changes.size > 0
      and blames_step(refusal.changes, village)
  }

  step = village.price_step()
  changes = village.journeys
    .filter(journey => journey.is_protected and journey.rounded_fare(step) != journey.fare)
    .map(journey => Change { journey, new_fare: journey.rounded_fare(step) })
  if not changes.is_empty() { fail Refusal { obstacle: :price_step, changes } }
}

// Fails if a protected fare would be cut even with a zone for each block.
pub fn check_placed_stops(village: Village, blocks: Blocks) {
  proved require village.is_well_formed(), blocks.is_for(village.stops.size)
  claim if fails refusal {
    refusal.obstacle is :placed_stops
      and refusal.changes.size > 0
      and are_in_the_way(refusal.changes, village, blocks.of_stop)
  }

  _ = Plan.fit(village, blocks.of_stop, blocks.count) catch unfit {
    fail Refusal { obstacle: :placed_stops, changes: unfit.changes }
  }
}
