// A zoning is a list with the zone of each unit, which is a stop or a set of stops. This module has
// what applies to any zoning, whatever the fares.

// Zones count from 0 here, and from 1 in what people read.
pub type Zone = Size
pub type ZoneLimit = Int where it >= 1, "must be at least 1"

// How many zones there are, if they're numbered without gaps.
pub fn count_zones(zone_of: [Zone]) -> Size {
  claim is_zoning(zone_of, zone_of.size, result)

  if zone_of.max() is some(highest) { highest + 1 } else { 0 }
}

// Whether there are `size` units, and each has one zone out of at most `limit`.
pub spec fn is_zoning(zone_of: [Zone], size: Int, limit: Int) -> Bool {
  zone_of.size == size and every zone in zone_of { zone < limit }
}

// Whether each of the first `pinned` units is in the zone with its own number.
pub spec fn keeps_pins(zone_of: [Zone], pinned: Int) -> Bool {
  pinned <= zone_of.size and every unit in 0..pinned { zone_of[unit] == unit }
}

// Renumbers the zones in the order of their first units, leaving no gaps.
pub fn numbered_in_order(zone_of: [Zone]) -> List<Zone> {
  // It needs no more numbers than there were, whether those were below a limit or in a list.
  claim result.size == zone_of.size
  claim every limit: Size {
    if is_zoning(zone_of, zone_of.size, limit) { is_zoning(result, zone_of.size, limit) }
  }

  claim every used: List<Zone> {
    if every zone in zone_of { used.has(zone) } { is_zoning(result, zone_of.size, used.size) }
  }

  // The same units share a zone as before, and the pinned ones keep their numbers.
  claim every a in 0..zone_of.size {
    every b in 0..zone_of.size { (result[a] == result[b]) == (zone_of[a] == zone_of[b]) }
  }

  claim every pinned: Size {
    if keeps_pins(zone_of, pinned) { keeps_pins(result, pinned) }
  }

  var numbers = Map<Zone, Zone>(), renumbered = List<Zone>()
  for at, zone in zone_of {
    invariant every seen, number in numbers { zone_of.has(seen) and number < numbers.size }
    invariant every done in 0..at { numbers.get(zone_of[done]) == renumbered[done] }
    invariant every a, first in numbers {
      every b, second in numbers { a == b or first != second }
    }

    invariant every pinned: Size {
      if keeps_pins(zone_of, pinned) {
        keeps_pins(renumbered, min(at, pinned))
          and if at <= pinned {
            numbers.size == at and every seen, _ in numbers { seen < at }
          }
      }
    }

    next = numbers.size
    renumbered.push(numbers.get_or_insert(zone, next))
  }

  prove every limit: Size {
    if is_zoning(zone_of, zone_of.size, limit) { numbers.size <= limit }
  } by {
    pigeonhole_in_range(numbers.keys(), zone => zone, 0, limit)
  }

  prove every used: List<Zone> {
    if every zone in zone_of { used.has(zone) } { numbers.size <= used.size }
  } by {
    pigeonhole(numbers.keys(), zone => zone, used)
  }

  renumbered
}
