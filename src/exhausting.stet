// Tries every choice of zones that could beat the best so far, by branch and bound. It's sound to
// give up on a partial layout that already loses as much, because a further unit never lowers a
// loss.
import ./layout { Layout, Links, work_per_unit }
import ./loss { Grid, Loss, Unit, no_loss }
import ./zoning { Zone, is_zoning, keeps_pins }

// The zones that a search ended with, and what they lose beyond what every plan does. If `is_best`,
// no zones that keep the protected fares lose less.
pub data Outcome { zone_of: List<Zone>, loss: Loss, is_best: Bool }

pub spec fn Outcome.is_for(self, units: Grid, zone_count: Int) -> Bool {
  is_zoning(@zone_of, units.size, zone_count) and keeps_pins(@zone_of, units.pinned)
}

// Turns the outcome for some sets into the one for their members. `set_of` has each member's set.
pub fn Outcome.for_members(self, set_of: [Size]) -> Outcome {
  Outcome { zone_of: set_of.map(set => @zone_of[set]), loss: @loss, is_best: @is_best }
}

type Search { best: Layout, work_left: Int, unit_order: List<Unit> }

// A unit, and the zones that it could still go in, with the cheapest first.
type Choice { links: Links, zones: List<Zone> }

pub fn search(units: Grid, take best: Layout, max_work: Int) -> Outcome {
  proved require best.is_for(units, best.zone_count()), best.is_finished()
  claim result.is_for(units, old best.zone_count())

  start = Layout.of_pins(units, best.zone_count())
  var state = Search { best, work_left: max_work, unit_order: heaviest_first(units) }
  is_complete = state.explore(units, start, units.pinned)
  Outcome { zone_of: state.best.finished_zones(), loss: state.best.loss, is_best: is_complete }
}

// Units with protected or busy journeys rule out the most layouts, so they're assigned early.
fn heaviest_first(units: Grid) -> List<Unit> {
  claim every unit in 0..units.size { result.has(unit) }
  claim every unit in result { unit < units.size }

  all = List.filled_by(units.size, unit => Unit(unit))
  at_stake = all.map(unit => units.at_stake(unit))
  all.sorted_by(unit => no_loss.minus(at_stake[unit]))
}

// Whether the best layout so far is a whole one, and every unit has its turn.
spec fn Search.is_for(self, units: Grid, zone_count: Int) -> Bool {
  @best.is_for(units, zone_count)
    and @best.is_finished()
    and (every unit in @unit_order { unit < units.size })
    and every unit in 0..units.size { @unit_order.has(unit) }
}

// Only a layout that loses less than this is of any use. None that cuts a protected fare is.
fn Search.bound(self) -> Loss { min(@best.loss, Loss { protected: 1 }) }

// Tries each way to finish `layout`, whose units fill the first `used` zones. Returns false if it
// used up its work first.
fn Search.explore(edit self, units: Grid, layout: Layout, used: Size) -> Bool {
  proved require @is_for(units, layout.zone_count()), layout.is_for(units, layout.zone_count())
  claim @is_for(units, layout.zone_count())

  if layout.loss >= @bound() { return true }
  if @work_left <= 0 { return false }
  choice = @tightest_choice(units, layout, used) else {
    @best = layout
    return true
  }

  for zone in choice.zones {
    var next = copy layout
    next.assign(choice.links, zone)
    if not @explore(units, next, max(used, zone + 1)) { return false }
  }

  true
}

// Chooses the unassigned unit with the fewest zones open to it, or none if all are assigned.
fn Search.tightest_choice(edit self, units: Grid, layout: Layout, used: Size) -> Choice? {
  proved require @is_for(units, layout.zone_count()), layout.zone_of.size == units.size
  claim @is_for(units, layout.zone_count())
  claim if result is some(choice) {
    layout.can_assign(choice.links)
      and layout.zone_of[choice.links.unit] is none
      and every zone in choice.zones { zone < layout.zone_count() }
  } else {
    layout.is_finished()
  }

  // The empty zones are all alike, so one of them is enough.
  candidates = List.filled_by(min(used + 1, layout.zone_count()), zone => Zone(zone))
  bound = @bound()
  var tightest: Choice? = none
  for unit in @unit_order {
    if layout.zone_of[unit] is not none { continue }
    @work_left -= work_per_unit(units.size, layout.zone_count())
    links = layout.links(units, unit)
    var zones = candidates.filter(zone => layout.loss_with(links, zone) < bound)
    if tightest is some(choice) and choice.zones.size <= zones.size { continue }
    zones.sort_by(zone => layout.loss_with(links, zone))
    if zones.is_empty() { return Choice { links, zones } }
    tightest = Choice { links, zones }
  }

  tightest
}
