// Improves a choice of zones by taking some stops out and putting each back where it loses least.
//
// Moving one stop at a time gets stuck: a price only rises once every cheap journey has left its
// pair of zones, and that usually takes several moves.
import random
import ./layout { Layout, work_per_stop }
import ./loss { Grid, no_loss }
import ./village { Stop }
import ./zoning { Zone }

// Both were chosen by trial, on made-up villages of 25 to 300 stops.
const rounds_per_stop = 400
const stale_rounds = 300  // After this many without a gain, it starts afresh.

// Returns a layout that loses no more than `start`, after at most about `max_work`.
pub fn improve(stops: Grid, start: Layout, max_work: Int) -> Layout {
  proved require start.is_for(stops, start.zone_count()), stops.size > 0, start.is_finished()
  claim result.is_for(stops, start.zone_count()), result.is_finished()

  var rng = random.new(0), best = copy start, current = copy start, stale = 0
  work_per_round = stops.size * work_per_stop(stops.size, start.zone_count())
  rounds = min(rounds_per_stop * stops.size, max_work / work_per_round)
  for _ in 0..rounds {
    invariant current.is_for(stops, start.zone_count()), current.is_finished()

    if best.loss == no_loss { break }
    next = refilled(stops, current, stops_to_move(current, edit rng), edit rng)
    stale = if next.loss < current.loss { 0 } else { stale + 1 }
    if next.loss < best.loss { best = next }
    if next.loss <= current.loss { current = next }
    if stale >= stale_rounds {
      current = refilled(stops, current, List.filled_by(stops.size, stop => Stop(stop)), edit rng)
      stale = 0
    }
  }

  best
}

// Chooses all the stops of a zone or two, some stops from anywhere, or both.
fn stops_to_move(layout: Layout, edit rng: random.Rng) -> List<Stop> {
  proved require layout.zone_count() > 0
  claim result.all_distinct(stop => stop), every stop in result { stop < layout.zone_of.size }

  emptied: List<Zone?> = List.filled_by(rng.below(3), _ => Zone(rng.below(layout.zone_count())))
  share = rng.float() * 0.5
  var chosen = List<Stop>()
  for stop, zone in layout.zone_of {
    if emptied.has(zone) or rng.chance(share) { chosen.push(stop) }
  }

  chosen
}

// Places the moving stops afresh, apart from any that are pinned.
fn refilled(stops: Grid, from: Layout, take moving: List<Stop>, edit rng: random.Rng) -> Layout {
  proved require from.zone_count() > 0
  proved require moving.all_distinct(stop => stop), every stop in moving { stop < stops.size }
  proved require from.is_for(stops, from.zone_count()), from.is_finished()
  claim result.is_for(stops, from.zone_count()), result.is_finished()

  moving.retain(stop => stop >= stops.pinned)
  var zone_of = copy from.zone_of
  for stop in moving { zone_of[stop] = none }
  var layout = Layout.new(stops, zone_of, from.zone_count())
  zones = List.filled_by(layout.zone_count(), zone => Zone(zone))
  rng.shuffle(edit moving)
  for at, stop in moving {
    invariant layout.is_for(stops, from.zone_count())
    invariant every other, place in layout.zone_of { place is not none or moving[at..].has(other) }
    invariant every later in at..moving.size { layout.zone_of[moving[later]] is none }

    links = layout.links(stops, stop)
    cheapest = zones.min_by(zone => layout.loss_with(links, zone)) else panic("there's a zone")
    layout.place(links, cheapest)
  }

  layout
}
