// Makes the first choice of zones: groups the units whose fares match, and then merges groups.
import ./loss { Grid, Loss, Unit, no_loss }
import ./zoning { Zone, ZoneLimit, is_zoning, keeps_pins, numbered_in_order }

// Returns each unit's group. Units match if they can share a zone without changing any fare.
// Each pinned unit starts a group, even if it matches another.
pub fn matching_groups(units: Grid) -> List<Zone> {
  claim is_zoning(result, units.size, units.size), keeps_pins(result, units.pinned)

  var founders = List<Unit>(), group_of = List<Zone>()
  for unit in 0..units.size {
    group = founders.find_where(
      founder => unit >= units.pinned and fares_match(units, founder, unit)
    ) else founders.size
    if group == founders.size { founders.push(unit) }
    group_of.push(group)
  }

  group_of
}

fn fares_match(units: Grid, a: Unit, b: Unit) -> Bool {
  proved require a < units.size, b < units.size

  for other in 0..units.size {
    if other != a and other != b and loss_toward(units, a, b, other) != no_loss { return false }
  }

  loss_inside(units, a, b) == no_loss
}

// What merging a and b loses on the journeys between them and another unit.
fn loss_toward(grid: Grid, a: Unit, b: Unit, other: Unit) -> Loss {
  proved require a < grid.size, b < grid.size, other < grid.size

  grid.at(a, other).loss_of_joining(grid.at(b, other))
}

// What merging a and b loses on the journeys that would stay inside the merged zone.
fn loss_inside(grid: Grid, a: Unit, b: Unit) -> Loss {
  proved require a < grid.size, b < grid.size

  (own, between) = (grid.at(a, a), grid.at(a, b))
  own.loss_of_joining(between).plus(own.joined(between).loss_of_joining(grid.at(b, b)))
}

// Merges the two groups that lose the least, again and again, until no more than `limit` are left.
// Returns each group's zone.
pub fn merge_groups(groups: Grid, limit: ZoneLimit) -> List<Zone> {
  proved require groups.pinned <= limit
  claim is_zoning(result, groups.size, limit), keeps_pins(result, groups.pinned)

  group_count = groups.size
  var grid = copy groups
  var live = List.filled_by(group_count, group => Unit(group))
  var merges = possible_merges(grid), zone_of = copy live
  prove every group in 0..group_count { live[group] == group and live.has(group) }
  prove every group in live { group < grid.size }
  while live.size > limit {
    invariant zone_of.size == group_count, grid.size == group_count
    invariant every group in live { group < group_count }
    invariant every zone in zone_of { live.has(zone) }
    invariant every merge in merges {
      merge.a != merge.b and live.has(merge.a) and live.has(merge.b) and merge.b >= groups.pinned
    }

    invariant keeps_pins(zone_of, groups.pinned)

    cheapest = merges.min_by(merge => merge.loss_outside.plus(loss_inside(grid, merge.a, merge.b)))
      else panic("two groups are left")
    (kept, gone) = (cheapest.a, cheapest.b)
    live.retain(group => group != gone)
    merges.retain(merge => merge.a != gone and merge.b != gone)
    absorb(edit grid, edit merges, kept, gone, live)
    for edit zone in zone_of {
      if zone == gone { zone = kept }
    }
  }

  numbered_in_order(zone_of)
}

// `loss_outside` is the sum of `loss_toward` each other live group. Keeping it up to date, and not
// working it out afresh in each round, makes merging cubic in the number of groups and not quartic.
type Merge { a: Unit, b: Unit, loss_outside: Loss }

fn possible_merges(grid: Grid) -> List<Merge> {
  claim every merge in result { merge.a < merge.b < grid.size and merge.b >= grid.pinned }

  all = List.filled_by(grid.size, group => Unit(group))
  var merges = List<Merge>()
  for a in all {
    for b in all[max(a + 1, grid.pinned)..] {
      merges.push(Merge { a, b, loss_outside: loss_outside(grid, a, b, all) })
    }
  }

  merges
}

fn loss_outside(grid: Grid, a: Unit, b: Unit, live: [Unit]) -> Loss {
  proved require a < grid.size, b < grid.size, every other in live { other < grid.size }

  var total = no_loss
  for other in live {
    if other != a and other != b { total = total.plus(loss_toward(grid, a, b, other)) }
  }

  total
}

// Adds the journeys of `gone` to those of `kept`. `live` and `merges` no longer mention `gone`.
fn absorb(edit grid: Grid, edit merges: [Merge], kept: Unit, gone: Unit, live: [Unit]) {
  proved require kept < grid.size, gone < grid.size, every other in live { other < grid.size }
  proved require every merge in merges { merge.a < grid.size and merge.b < grid.size }
  claim every at, merge in merges {
    merge.a == (old merges)[at].a and merge.b == (old merges)[at].b
  }

  for edit merge in merges {
    before =
      loss_toward(grid, merge.a, merge.b, kept).plus(loss_toward(grid, merge.a, merge.b, gone))
    merge.loss_outside = merge.loss_outside.minus(before)
  }

  for other in live { grid.add(kept, other, grid.at(gone, other)) }
  grid.add(kept, kept, grid.at(gone, gone))

  for edit merge in merges {
    merge.loss_outside = if merge.a == kept or merge.b == kept {
      loss_outside(grid, merge.a, merge.b, live)
    } else {
      merge.loss_outside.plus(loss_toward(grid, merge.a, merge.b, kept))
    }
  }
}
