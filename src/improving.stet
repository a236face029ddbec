// Improves a choice of zones by taking some units out and putting each back where it loses least.
//
// Moving one unit at a time gets stuck: a price only rises once every cheap journey has left its
// pair of zones, and that usually takes several moves.
import random
import ./layout { Layout, work_per_unit }
import ./loss { Grid, Unit, no_loss }
import ./zoning { Zone }

// Both were chosen by trial, on made-up villages of 25 to 300 stops.
const rounds_per_unit = 400
const stale_rounds = 300  // After this many without a gain, it starts afresh.

// Returns a layout that loses no more than `start`, after at most about `max_work`.
pub fn improve(units: Grid, start: Layout, max_work: Int) -> Layout {
  proved require start.is_for(units, start.zone_count()), units.size > 0, start.is_finished()
  claim result.is_for(units, start.zone_count()), result.is_finished()

  var rng = random.new(0), best = copy start, current = copy start, stale = 0
  work_per_round = units.size * work_per_unit(units.size, start.zone_count())
  rounds = min(rounds_per_unit * units.size, max_work / work_per_round)
  for _ in 0..rounds {
    invariant current.is_for(units, start.zone_count()), current.is_finished()

    if best.loss == no_loss { break }
    next = refilled(units, current, units_to_move(current, edit rng), edit rng)
    stale = if next.loss < current.loss { 0 } else { stale + 1 }
    if next.loss < best.loss { best = next }
    if next.loss <= current.loss { current = next }
    if stale >= stale_rounds {
      current = refilled(units, current, List.filled_by(units.size, unit => Unit(unit)), edit rng)
      stale = 0
    }
  }

  best
}

// Chooses all the units of a zone or two, some units from anywhere, or both.
fn units_to_move(layout: Layout, edit rng: random.Rng) -> List<Unit> {
  proved require layout.zone_count() > 0
  claim result.all_distinct(unit => unit), every unit in result { unit < layout.zone_of.size }

  emptied: List<Zone?> = List.filled_by(rng.below(3), _ => Zone(rng.below(layout.zone_count())))
  share = rng.float() * 0.5
  var chosen = List<Unit>()
  for unit, zone in layout.zone_of {
    if emptied.has(zone) or rng.chance(share) { chosen.push(unit) }
  }

  chosen
}

// Assigns the moving units afresh, apart from any that are pinned.
fn refilled(units: Grid, from: Layout, take moving: List<Unit>, edit rng: random.Rng) -> Layout {
  proved require from.zone_count() > 0
  proved require moving.all_distinct(unit => unit), every unit in moving { unit < units.size }
  proved require from.is_for(units, from.zone_count()), from.is_finished()
  claim result.is_for(units, from.zone_count()), result.is_finished()

  moving.retain(unit => unit >= units.pinned)
  var zone_of = copy from.zone_of
  for unit in moving { zone_of[unit] = none }
  var layout = Layout.new(units, zone_of, from.zone_count())
  zones = List.filled_by(layout.zone_count(), zone => Zone(zone))
  rng.shuffle(edit moving)
  for at, unit in moving {
    invariant layout.is_for(units, from.zone_count())
    invariant every other, zone in layout.zone_of { zone is not none or moving[at..].has(other) }
    invariant every later in at..moving.size { layout.zone_of[moving[later]] is none }

    links = layout.links(units, unit)
    cheapest = zones.min_by(zone => layout.loss_with(links, zone)) else panic("there's a zone")
    layout.assign(links, cheapest)
  }

  layout
}
