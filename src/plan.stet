// Turns a choice of zones into prices. The promises to passengers are proved here for any choice,
// so the search that makes the choice can't break them.
import ./village { Journey, PriceStep, Village, Yen }
import ./zoning { Zone, ZoneLimit, count_zones, is_zoning }

// A price is the same both ways, so it's kept under the lower zone and then the higher.
type ZonePair = (Zone, Zone)

pub type Plan { pub readonly zone_of: List<Zone>, prices: Map<ZonePair, Yen> }

pub data Change { journey: Journey, new_fare: Yen }

// The protected journeys that a choice of zones would make cheaper.
pub data Unfit { changes: List<Change> }

fn zone_pair(a: Zone, b: Zone) -> ZonePair {
  // The way there and the way back share a price, and no other two pairs of zones do.
  claim result == (a, b) or result == (b, a), result.0 <= result.1

  (min(a, b), max(a, b))
}

fn zones_of(journey: Journey, zone_of: [Zone]) -> ZonePair {
  zone_pair(zone_of[journey.from], zone_of[journey.to])
}

// Returns none if no journey needs a price, as inside a zone with only one stop.
pub fn Plan.price(self, from: Zone, to: Zone) -> Yen? { @prices.get(zone_pair(from, to)) }

// What the app charges: the price from the first stop's zone to the second's.
pub spec fn Plan.charge(self, journey: Journey) -> Yen? {
  @price(try @zone_of.get(journey.from), try @zone_of.get(journey.to))
}

pub fn Plan.zone_count(self) -> Size {
  // The table of prices has this many rows: enough for every stop's zone, and none past the last.
  claim every limit: Size {
    is_zoning(@zone_of, @zone_of.size, limit) == (result <= limit)
  }

  count_zones(@zone_of)
}

// Whether one step more on any price would overcharge somebody.
pub spec fn Plan.has_highest_prices(self, journeys: [Journey], step: PriceStep) -> Bool {
  every pair, price in @prices {
    any journey in journeys {
      max(journey.from, journey.to) < @zone_of.size
        and zones_of(journey, @zone_of) == pair
        and journey.rounded_fare(step) == price
    }
  }
}

// Gives each pair of zones the lowest old fare between them, rounded down to the step.
pub fn Plan.priced(journeys: [Journey], take zone_of: List<Zone>, step: PriceStep) -> Plan {
  proved require every journey in journeys { max(journey.from, journey.to) < zone_of.size }
  claim result.zone_of == old zone_of
  claim every journey in journeys {
    result.charge(journey) is some(fare) and fare <= journey.fare
  }

  claim result.has_highest_prices(journeys, step)
  claim every journey in journeys {
    any other in journeys {
      share_a_price(other, journey, old zone_of)
        and result.charge(journey) == other.rounded_fare(step)
    }
  }

  var prices = Map<ZonePair, Yen>()
  for journey in journeys {
    pair = zones_of(journey, zone_of)
    fare = journey.rounded_fare(step)
    prices[pair] = min(fare, prices.get(pair) else fare)
  }

  Plan { zone_of, prices }
}

// Whether `changes` has just the journeys whose fares differ, in order and none of them again, each
// with what the app charges for it.
pub spec fn Plan.has_changes(self, journeys: [Journey], changes: [Change]) -> Bool {
  changes.map(change => change.journey)
      == journeys.filter(journey => @charge(journey) != journey.fare)
    and every change in changes { @charge(change.journey) == change.new_fare }
}

// What the app would take in a year, if the same trips were made.
pub spec fn Plan.yearly_income(self, journeys: [Journey]) -> Int {
  journeys.sum(journey => journey.trips * (@charge(journey) else 0))
}

// Whether the changes' costs come to the old income less the new.
pub spec fn Plan.adds_up(self, journeys: [Journey], changes: [Change]) -> Bool {
  changes.sum(change => change.yearly_cost())
    == journeys.sum(journey => journey.trips * journey.fare) - @yearly_income(journeys)
}

pub fn Plan.changes(self, journeys: [Journey]) -> List<Change> {
  proved require every journey in journeys { @charge(journey) is not none }
  claim @has_changes(journeys, result)

  // No journey is listed twice.
  claim if journeys.all_distinct(journey => journey.ends()) {
    result.all_distinct(change => change.journey.ends())
  }

  claim @adds_up(journeys, result)

  var changes = List<Change>()
  for journey in journeys {
    new_fare = @prices.get(zones_of(journey, @zone_of)) else panic("every journey was priced")
    if new_fare != journey.fare { changes.push(Change { journey, new_fare }) }
  }

  changes
}

pub fn Change.yearly_cost(self) -> Int {
  claim result == @journey.trips * @journey.fare - @journey.trips * @new_fare

  @journey.trips * (@journey.fare - @new_fare)
}

pub spec fn Plan.keeps_promises(self, village: Village, limit: ZoneLimit) -> Bool {
  is_zoning(@zone_of, village.stops.size, limit)
    and @has_highest_prices(village.journeys, village.price_step())
    and every journey in village.journeys {
      @charge(journey) is some(fare)
        and fare <= journey.fare
        and (fare == journey.fare or not journey.is_protected)
    }
}

// Whether each price in the table is a multiple of the step, and less than a step below the fare of
// some journey that's charged it.
pub spec fn Plan.is_in_steps(self, journeys: [Journey], step: PriceStep) -> Bool {
  every from: Zone, to: Zone {
    if @price(from, to) is some(price) {
      price % step == 0 and any journey in journeys {
        max(journey.from, journey.to) < @zone_of.size
          and zones_of(journey, @zone_of) == zone_pair(from, to)
          and journey.fare - price < step
      }
    }
  }
}

// Whether a ride is only free if one between the same zones already was.
pub spec fn Plan.gives_nothing_away(self, journeys: [Journey]) -> Bool {
  every journey in journeys {
    if @charge(journey) == 0 {
      any other in journeys { other.fare == 0 and share_a_price(other, journey, @zone_of) }
    }
  }
}

// Whether two journeys are between the same zones, in either direction, and so have one price.
pub spec fn share_a_price(a: Journey, b: Journey, zone_of: [Zone]) -> Bool {
  max(a.from, a.to) < zone_of.size
    and max(b.from, b.to) < zone_of.size
    and ((zone_of[a.from] == zone_of[b.from] and zone_of[a.to] == zone_of[b.to])
      or (zone_of[a.from] == zone_of[b.to] and zone_of[a.to] == zone_of[b.from]))
}

// Whether these zones would force the change: it's down to the lowest fare that shares its price,
// rounded to the step.
pub spec fn Change.is_forced(self, village: Village, zone_of: [Zone]) -> Bool {
  village.journeys.has(@journey)
    and @new_fare < @journey.fare
    and (any other in village.journeys {
      share_a_price(other, @journey, zone_of)
        and other.rounded_fare(village.price_step()) == @new_fare
    })
    and every other in village.journeys {
      not share_a_price(other, @journey, zone_of) or other.fare >= @new_fare
    }
}

// Whether `changes` has all the protected journeys that these zones would cut, and no others.
pub spec fn are_in_the_way(changes: [Change], village: Village, zone_of: [Zone]) -> Bool {
  (every change in changes {
    change.journey.is_protected and change.is_forced(village, zone_of)
  })
    and every kept in village.journeys {
      every other in village.journeys {
        if kept.is_protected
            and other.rounded_fare(village.price_step()) < kept.fare
            and share_a_price(other, kept, zone_of) {
          any change in changes { change.journey == kept }
        }
      }
    }
}

// Prices the zones, where `zone_of` has each stop's zone. Fails if a protected fare would change.
pub fn Plan.fit(village: Village, take zone_of: List<Zone>, limit: ZoneLimit) -> Plan {
  proved require village.is_well_formed(), is_zoning(zone_of, village.stops.size, limit)
  claim if succeeds {
    result.zone_of == old zone_of and result.keeps_promises(village, limit)
  }

  // It refuses only zones that no prices could make work.
  claim if fails {
    any kept in village.journeys {
      kept.is_protected and any cheaper in village.journeys {
        cheaper.rounded_fare(village.price_step()) < kept.fare
          and zones_of(cheaper, old zone_of) == zones_of(kept, old zone_of)
      }
    }
  }

  claim if fails unfit {
    unfit.changes.size > 0 and are_in_the_way(unfit.changes, village, old zone_of)
  }

  plan = Plan.priced(village.journeys, zone_of, village.price_step())
  broken = plan.changes(village.journeys).filter(change => change.journey.is_protected)
  if not broken.is_empty() { fail Unfit { changes: broken } }
  plan
}
