// Villages for the tests, and a slow, plain model that calls none of the program's code.
import random
import ./placing { Placing, Request }
import ./village { Journey, Village }

pub type FewStops = Int where 2 <= it <= 7
pub type FewZones = Int where 1 <= it <= 4

// A village with few different fares, so that they often tie. Some journeys have no riders, some
// are protected, some cost more one way, and some end where they start.
pub fn random_village(size: Int, seed: Int) -> Village {
  var rng = random.new(seed), journeys = List<Journey>()
  fare_count = rng.between(1, 5)
  (protected_chance, uneven_chance) = (0.04 * F64(rng.below(4)), 0.1 * F64(rng.below(2)))
  for a in 0..size {
    for b in 0..=a {
      if a == b and not rng.chance(0.1) { continue }
      fare = 100 * rng.below(fare_count + 1)
      ways: List<(Int, Int)> = if a == b { [(a, a)] } else { [(a, b), (b, a)] }
      for (from, to) in ways {
        journeys.push(Journey {
          from,
          to,
          fare: if rng.chance(uneven_chance) { fare + 50 } else { fare },
          trips: if rng.chance(0.4) { 0 } else { rng.below(100) },
          is_protected: rng.chance(protected_chance),
        })
      }
    }
  }

  Village { stops: List.filled_by(size, stop => "S{stop}"), journeys }
}

// A village whose fares are the same both ways, with one trip a year on each journey.
pub fn village_of(size: Int, fare: fn(Int, Int) -> Int) -> Village {
  var journeys = List<Journey>()
  for from in 0..size {
    for to in 0..size {
      if from != to {
        journeys.push(Journey { from, to, fare: fare(min(from, to), max(from, to)), trips: 1 })
      }
    }
  }

  Village { stops: List.filled_by(size, stop => "S{stop}"), journeys }
}

// A village of hamlets, whose stops have matching fares. About `protected` journeys are protected.
pub fn village_of_hamlets(size: Int, hamlets: Int, protected: Int, seed: Int) -> Village {
  var rng = random.new(seed)
  fares = List.filled_by(hamlets, _ => List.filled_by(hamlets, _ => 100 * rng.between(2, 7)))
  var village =
    village_of(size, (a, b) => fares[min(a % hamlets, b % hamlets)][max(a % hamlets, b % hamlets)])
  ridden_chance = 0.1 * F64(rng.below(4))
  for edit journey in village.journeys {
    journey.trips = if rng.chance(ridden_chance) { rng.below(60) } else { 0 }
    journey.is_protected = rng.below(size * size) < protected
  }

  village
}

// Puts some stops in hamlets and some in at most `limit` named zones, with no hamlet in two. Some
// names are numbers or formulas, and the hamlets have the zones' names.
pub fn with_placed_stops(village: Village, limit: Int, seed: Int) -> Village {
  names: List<Text> = ["North", "2", "=Hill, east", "１"]
  var rng = random.new(seed +% 1), requests = List<Request>()
  (zone_chance, hamlet_chance) = (0.2 * F64(rng.below(5)), 0.25 * F64(rng.below(4)))
  for _ in village.stops {
    var request = Request {}
    if rng.chance(hamlet_chance) { request.hamlet = names[rng.below(3)] }
    if rng.chance(zone_chance) {
      named =
        requests.first_where(other => in_one_hamlet(other, request) and other.zone is not none)
      request.zone = named?.zone else names[rng.below(min(limit, names.size))]
    }

    requests.push(request)
  }

  zone_names = Set.of(requests.filter_map(request => request.zone)).keys()
  Village { ..village, placing: Placing { requests, zone_names } }
}

// Asks for a step, and adds a few yen to some paid fares. That's usually the same both ways, and
// seldom on a protected journey, so that most of these villages still have a plan.
pub fn with_price_step(village: Village, seed: Int) -> Village {
  steps = [1, 30, 50, 100, 100, 100, 200, 500]
  odd_yen = [0, 0, 1, 30, 50, 99]
  var rng = random.new(seed +% 2), added = Map<(Int, Int), Int>()
  for journey in village.journeys {
    if journey.is_protected and rng.chance(0.8) { added[both_ways(journey)] = 0 }
  }

  var journeys = copy village.journeys
  for edit journey in journeys {
    usual = added.get_or_insert(both_ways(journey), odd_yen[rng.below(odd_yen.size)])
    if journey.fare > 0 { journey.fare += usual + Int(rng.chance(0.03)) }
  }

  Village { ..village, journeys, asked_step: steps[rng.below(steps.size)] }
}

fn both_ways(journey: Journey) -> (Int, Int) {
  (min(journey.from, journey.to), max(journey.from, journey.to))
}

pub fn without_step(village: Village) -> Village { Village { ..village, asked_step: none } }

fn in_one_hamlet(a: Request, b: Request) -> Bool { a.hamlet is not none and a.hamlet == b.hamlet }

pub fn model_obeys(village: Village, zone_of: [Size]) -> Bool {
  asked = village.placing else return true
  for a, first in asked.requests {
    for b, second in asked.requests {
      is_shared = zone_of[a] == zone_of[b]
      if in_one_hamlet(first, second) and not is_shared { return false }
      if first.zone is some(one) and second.zone is some(other) and is_shared != (one == other) {
        return false
      }
    }
  }

  true
}

// The most whole steps that the app can charge for a journey without overcharging any between its
// zones.
pub fn model_fare(village: Village, zone_of: [Size], journey: Journey) -> Int {
  ends = (zone_of[journey.from], zone_of[journey.to])
  var fare: Int = journey.fare
  for other in village.journeys {
    (a, b) = (zone_of[other.from], zone_of[other.to])
    if (a, b) == ends or (b, a) == ends { fare = min(fare, other.fare) }
  }

  if village.asked_step is some(step) { fare / step * step } else { fare }
}

// The yen cut from protected fares, from a year's income and from all fares.
pub fn model_loss(village: Village, zone_of: [Size]) -> (Int, Int, Int) {
  var protected = 0, income = 0, fares = 0
  for journey in village.journeys {
    cut = journey.fare - model_fare(village, zone_of, journey)
    if journey.is_protected { protected += cut }
    income += cut * journey.trips
    fares += cut
  }

  (protected, income, fares)
}

pub fn each_stop_alone(village: Village) -> List<Size> {
  List.filled_by(village.stops.size, stop => stop)
}

// Every way to put `size` stops in at most `limit` zones, numbered by their first stops.
pub fn all_zonings(size: Int, limit: Int) -> List<List<Size>> {
  if size == 0 { return [[]] }
  var zonings = List<List<Size>>()
  for earlier in all_zonings(size - 1, limit) {
    for zone in 0..min(Set.of(earlier).size + 1, limit) { zonings.push(earlier + [Size(zone)]) }
  }

  zonings
}

pub fn allowed_zonings(village: Village, limit: Int) -> List<List<Size>> {
  all_zonings(village.stops.size, limit).filter(zone_of => model_obeys(village, zone_of))
}

// The least loss of any plan that keeps the placed stops and the protected fares, or none if
// there's no such plan.
pub fn model_least_loss(village: Village, limit: Int) -> (Int, Int, Int)? {
  losses = allowed_zonings(village, limit).map(zone_of => model_loss(village, zone_of))
  losses.filter(loss => loss.0 == 0).min()
}

// Whether the first `count` stops are all in different zones.
pub fn are_apart(zone_of: [Size], count: Int) -> Bool { Set.of(zone_of[..count]).size == count }

// The characters, out of all Unicode's, that pass a test.
pub fn characters_where(passes: fn(Char) -> Bool) -> Text {
  var found = ""
  for code in 0..=0x10ffff {
    if Char.of(u32(code)) is some(c) and passes(c) { found.push_char(c) }
  }

  found
}
