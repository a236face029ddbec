// Brings matching stops back together wherever that loses nothing.
//
// The other searches keep matching units together. But a hamlet or a named zone seldom matches
// anything, even if each of its stops does, so they can part those stops for no gain.
import ./exhausting { Outcome }
import ./layout { Layout, work_per_unit }
import ./loss { Grid, Unit }
import ./zoning { Zone, count_zones, is_zoning, keeps_pins, numbered_in_order }

// Two units that have a matching stop each.
pub type Pair = (Unit, Unit)

// For each pair that's parted, looks for zones that lose no more, join that pair, and keep together
// those that were joined before. `pairs` lists each both ways round, and its first is the one to
// move.
pub fn rejoin(
  units: Grid,
  start: Outcome,
  zone_count: Size,
  pairs: [Pair],
  max_work: Int,
) -> Outcome {
  proved require start.is_for(units, zone_count), units.size > 0
  proved require every pair in pairs { pair.0 < units.size and pair.1 < units.size }
  claim result.is_for(units, zone_count)

  // The units in a set stay in one zone from now on.
  var zone_of = copy start.zone_of, set_of = List.filled_by(units.size, unit => Size(unit))
  for pair in pairs {
    if zone_of[pair.0] == zone_of[pair.1] and can_join(units, set_of, pair) {
      set_of = joined(set_of, pair)
    }
  }

  // One pair is enough to speak for two sets.
  var seen = Set<Pair>(), parted = List<Pair>()
  for pair in pairs {
    if can_join(units, set_of, pair) and seen.add((set_of[pair.0], set_of[pair.1])) {
      parted.push(pair)
    }
  }

  parted.truncate(max(max_work, 0) / (units.size * units.size))
  var least = start.loss
  for pair in parted {
    invariant set_of.size == units.size, keeps_pins(set_of, units.pinned)
    invariant is_zoning(zone_of, units.size, zone_count), keeps_pins(zone_of, units.pinned)

    if not can_join(units, set_of, pair) { continue }
    sets = joined(set_of, pair)
    moved = List.filled_by(
      units.size,
      unit => zone_of[if set_of[unit] == set_of[pair.0] { pair.1 } else { unit }],
    )

    // A search can run over by as much as it takes to weigh each unit once.
    work = max_work / parted.size - units.size * work_per_unit(units.size, zone_count)
    found = search_sets(units, sets, moved, zone_count, work)
    if found.loss <= least {
      zone_of = found.zone_of
      set_of = sets
      least = found.loss
    }
  }

  Outcome { zone_of, loss: least, is_best: start.is_best }
}

fn can_join(units: Grid, set_of: [Size], pair: Pair) -> Bool {
  set_of[pair.0] != set_of[pair.1] and set_of[pair.0] >= units.pinned
}

fn joined(set_of: [Size], pair: Pair) -> List<Size> {
  proved require pair.0 < set_of.size, pair.1 < set_of.size
  claim result.size == set_of.size
  claim every pinned: Size {
    if keeps_pins(set_of, pinned) and set_of[pair.0] >= pinned { keeps_pins(result, pinned) }
  }

  numbered_in_order(set_of.map(set => if set == set_of[pair.0] { set_of[pair.1] } else { set }))
}

// The best zones that it finds with each set whole, starting from `zone_of`.
fn search_sets(
  units: Grid,
  set_of: [Size],
  zone_of: [Zone],
  zone_count: Size,
  max_work: Int,
) -> Outcome {
  proved require set_of.size == units.size, keeps_pins(set_of, units.pinned)
  proved require is_zoning(zone_of, units.size, zone_count), keeps_pins(zone_of, units.pinned)
  claim result.is_for(units, zone_count)

  sets = units.between_sets(set_of.map(set => some(set)), count_zones(set_of), units.pinned)
  firsts = List.filled_by(sets.size, set => set_of.find(set) else panic("no set is empty"))
  start = Layout.new(sets, firsts.map(unit => some(zone_of[unit])), zone_count)
  exhausting.search(sets, start, max_work).for_members(set_of)
}
