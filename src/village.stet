// The village as it is today: its stops, and the journeys between them.
import ./placing { Placing }

// These two limits are what lets a year's income, which is at most their product, fit in an Int.
pub const max_fare = 1_000_000_000
pub const max_yearly_trips = 1_000_000_000

pub type Yen = Int where 0 <= it <= max_fare
pub type Trips = Int where 0 <= it <= max_yearly_trips

// Every price is a multiple of this many yen.
pub type PriceStep = Int where it >= 1, "must be at least 1"

// A position in the list of stops.
pub type Stop = Size

// A ride in one direction. The way back is another journey.
pub data Journey { from: Stop, to: Stop, fare: Yen, trips: Trips = 0, is_protected: Bool = false }

// The most that could be charged for it, if it shared its price with no other journey.
pub fn Journey.rounded_fare(self, step: PriceStep) -> Yen {
  claim result % step == 0, result <= @fare < result + step

  @fare.round_down(step)
}

pub spec fn Journey.ends(self) -> (Stop, Stop) { (@from, @to) }

pub spec fn Journey.is_way_back_of(self, other: Journey) -> Bool {
  @from == other.to and @to == other.from
}

pub data Village {
  stops: List<Text>,
  journeys: List<Journey>,
  placing: Placing? = none,
  asked_step: PriceStep? = none,
}

pub fn Village.price_step(self) -> PriceStep { @asked_step else 1 }

// Whether there's a journey from each of `count` stops to each other one, with none listed twice
// and none to an unknown stop.
pub spec fn connect(journeys: [Journey], count: Int) -> Bool {
  (every journey in journeys { journey.from < count and journey.to < count })
    and journeys.all_distinct(journey => journey.ends())
    and every from in 0..count {
      every to in 0..count {
        from == to or any journey in journeys { journey.from == from and journey.to == to }
      }
    }
}

pub spec fn Village.is_well_formed(self) -> Bool {
  @stops.size >= 2 and connect(@journeys, @stops.size)
}

// Whether the placed stops, if there are any, could be put in `limit` zones.
pub spec fn Village.can_be_placed(self, limit: Int) -> Bool {
  if @placing is some(asked) { asked.is_for(@stops.size, limit) }
}

// Whether these zones obey the placed stops, if there are any.
pub spec fn Village.allows(self, zone_of: [Size]) -> Bool {
  if @placing is some(asked) { asked.allows(zone_of) }
}

// Whether a journey costs more than the way back.
pub spec fn Village.is_uneven(self, journey: Journey) -> Bool {
  any back in @journeys { back.is_way_back_of(journey) and back.fare < journey.fare }
}

// Whether a journey's fare isn't a multiple of the step.
pub spec fn Village.is_off_step(self, journey: Journey) -> Bool {
  journey.fare % @price_step() != 0
}

// Whether every fare above ¥0 is at least one step, so that rounding gives no ride away.
pub spec fn Village.has_small_enough_step(self) -> Bool {
  every journey in @journeys { journey.fare == 0 or journey.fare >= @price_step() }
}

// The cheapest journey that rounding would make free, if there is one.
pub fn Village.journey_given_away(self) -> Journey? {
  claim (result is none) == @has_small_enough_step()
  claim if result is some(cheapest) {
    @journeys.has(cheapest)
      and 0 < cheapest.fare < @price_step()
      and every journey in @journeys { journey.fare == 0 or journey.fare >= cheapest.fare }
  }

  step = try @asked_step
  @journeys.filter(journey => 0 < journey.fare < step).min_by(journey => journey.fare)
}

pub fn Village.yearly_income(self) -> Int { @journeys.sum(journey => journey.trips * journey.fare) }
