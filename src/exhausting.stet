// Tries every choice of zones that could beat the best so far, by branch and bound. It's sound to
// give up on a partial layout that already loses as much, because a further stop never lowers a
// loss.
import ./layout { Layout, Links }
import ./loss { Grid, Loss, no_loss }
import ./zoning { Zone }

// If `is_complete`, no layout that keeps the protected fares loses less than `best`.
pub data Outcome { best: Layout, is_complete: Bool }

type Search { best: Layout, steps_left: Int, stop_order: List<Size> }

// A stop, and the zones that it could still go in, with the cheapest first.
type Choice { links: Links, zones: List<Zone> }

pub fn search(stops: Grid, take best: Layout, max_steps: Int) -> Outcome {
  proved require best.is_for(stops, best.zone_count()), best.is_finished()
  claim result.best.is_for(stops, old best.zone_count()), result.best.is_finished()

  start = Layout.of_pins(stops, best.zone_count())
  var state = Search { best, steps_left: max_steps, stop_order: heaviest_first(stops) }
  is_complete = state.explore(stops, start, stops.pinned)
  Outcome { best: state.best, is_complete }
}

// Stops with protected or busy journeys rule out the most layouts, so they're placed early.
fn heaviest_first(stops: Grid) -> List<Size> {
  claim every stop in 0..stops.size { result.has(stop) }
  claim every stop in result { stop < stops.size }

  all = List.filled_by(stops.size, stop => Size(stop))
  at_stake = all.map(stop => stops.at_stake(stop))
  all.sorted_by(stop => no_loss.minus(at_stake[stop]))
}

// Whether the best layout so far is a whole one, and every stop has its turn.
spec fn Search.is_for(self, stops: Grid, zone_count: Int) -> Bool {
  @best.is_for(stops, zone_count)
    and @best.is_finished()
    and (every stop in @stop_order { stop < stops.size })
    and every stop in 0..stops.size { @stop_order.has(stop) }
}

// Only a layout that loses less than this is of any use. None that cuts a protected fare is.
fn Search.bound(self) -> Loss { min(@best.loss, Loss { protected: 1 }) }

// Tries each way to finish `layout`, whose stops fill the first `used` zones. Returns false if it
// ran out of steps.
fn Search.explore(edit self, stops: Grid, layout: Layout, used: Size) -> Bool {
  proved require @is_for(stops, layout.zone_count()), layout.is_for(stops, layout.zone_count())
  claim @is_for(stops, layout.zone_count())

  if layout.loss >= @bound() { return true }
  if @steps_left <= 0 { return false }
  choice = @tightest_choice(stops, layout, used) else {
    @best = layout
    return true
  }

  for zone in choice.zones {
    var next = copy layout
    next.place(choice.links, zone)
    if not @explore(stops, next, max(used, zone + 1)) { return false }
  }

  true
}

// Chooses the unplaced stop with the fewest zones open to it, or none if all are placed.
fn Search.tightest_choice(edit self, stops: Grid, layout: Layout, used: Size) -> Choice? {
  proved require @is_for(stops, layout.zone_count()), layout.zone_of.size == stops.size
  claim @is_for(stops, layout.zone_count())
  claim if result is some(choice) {
    layout.can_place(choice.links)
      and layout.zone_of[choice.links.stop] is none
      and every zone in choice.zones { zone < layout.zone_count() }
  } else {
    layout.is_finished()
  }

  // The empty zones are all alike, so one of them is enough.
  candidates = List.filled_by(min(used + 1, layout.zone_count()), zone => Zone(zone))
  bound = @bound()
  var tightest: Choice? = none
  for stop in @stop_order {
    if layout.zone_of[stop] is not none { continue }
    @steps_left -= layout.steps_per_stop()
    links = layout.links(stops, stop)
    var zones = candidates.filter(zone => layout.loss_with(links, zone) < bound)
    if tightest is some(choice) and choice.zones.size <= zones.size { continue }
    zones.sort_by(zone => layout.loss_with(links, zone))
    if zones.is_empty() { return Choice { links, zones } }
    tightest = Choice { links, zones }
  }

  tightest
}
