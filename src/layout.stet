// Zones that are being filled one unit at a time, with what they've lost so far.
import ./loss { Bundle, Grid, Loss, Unit, no_journeys }
import ./zoning { Zone, is_zoning }

// A unit that isn't assigned yet has no zone, and its journeys aren't counted.
pub type Layout { pub readonly zone_of: List<Zone?>, pub readonly loss: Loss, zones: Grid }
  claim every assigned in @zone_of {
    if assigned is some(zone) { zone < @zones.size }
  }

// One unit's journeys, bundled by the zone at their other end.
pub type Links { pub readonly unit: Unit, to_zone: List<Bundle>, to_itself: Bundle, loss: Loss }

pub fn Layout.new(units: Grid, take zone_of: List<Zone?>, zone_count: Size) -> Layout {
  proved require zone_of.size == units.size
  proved require every assigned in zone_of {
    if assigned is some(zone) { zone < zone_count }
  }

  claim result.zone_of == old zone_of and result.zone_count() == zone_count

  zones = units.between_sets(zone_of, zone_count)
  Layout { zone_of, loss: zones.loss(), zones }
}

pub fn Layout.zone_count(self) -> Size { @zones.size }

// A layout with only the pinned units in it.
pub fn Layout.of_pins(units: Grid, zone_count: Size) -> Layout {
  proved require units.pinned <= zone_count
  claim result.is_for(units, zone_count)

  zone_of =
    List.filled_by(units.size, unit => if unit < units.pinned { some(Zone(unit)) } else { none })
  Layout.new(units, zone_of, zone_count)
}

// Whether it's for these units and this many zones, with the pinned units in their own.
pub spec fn Layout.is_for(self, units: Grid, zone_count: Int) -> Bool {
  @zone_of.size == units.size
    and @zones.size == zone_count
    and units.pinned <= zone_count
    and every unit in 0..units.pinned { @zone_of[unit] == unit }
}

pub spec fn Layout.is_finished(self) -> Bool {
  every assigned in @zone_of { assigned is not none }
}

// Whether the links are for one of its units, and have a bundle for each of its zones.
pub spec fn Layout.can_assign(self, links: Links) -> Bool {
  links.unit < @zone_of.size and links.to_zone.size == @zones.size
}

pub fn Layout.links(self, units: Grid, unit: Unit) -> Links {
  proved require @zone_of.size == units.size, unit < units.size, @zone_of[unit] is none
  claim result.unit == unit, @can_assign(result)

  var to_zone = List.filled(@zones.size, no_journeys), loss = units.at(unit, unit).loss()
  for other, assigned in @zone_of {
    if assigned is some(zone) { to_zone[zone] = to_zone[zone].joined(units.at(unit, other)) }
  }

  for bundle in to_zone { loss = loss.plus(bundle.loss()) }
  Links { unit, to_zone, to_itself: units.at(unit, unit), loss }
}

// The layout's whole loss if the unit were assigned to this zone.
pub fn Layout.loss_with(self, links: Links, zone: Zone) -> Loss {
  require links.to_zone.size == @zone_count(), zone < @zone_count()

  var total = @loss.plus(links.loss)
  for other, bundle in links.to_zone {
    total = total.plus(@zones.at(zone, other).loss_of_joining(bundle))
  }

  inside = @zones.at(zone, zone).joined(links.to_zone[zone])
  total.plus(inside.loss_of_joining(links.to_itself))
}

pub fn Layout.assign(edit self, links: Links, zone: Zone) {
  proved require @can_assign(links), zone < @zone_count()
  claim @zone_of == (old @zone_of).with_item_at(links.unit, zone),
    @zone_count() == old @zone_count()

  @loss = @loss_with(links, zone)
  for other, bundle in links.to_zone { @zones.add(zone, other, bundle) }
  @zones.add(zone, zone, links.to_itself)
  @zone_of[links.unit] = zone
}

pub fn Layout.finished_zones(self) -> List<Zone> {
  proved require @is_finished()
  claim is_zoning(result, @zone_of.size, @zone_count())

  @zone_of.map(zone => zone else panic("every unit is assigned"))
}

// Roughly how many bundles it takes to weigh one unit against every zone. The searches measure
// their work in bundles and not in time, so that the same files always give the same plan.
pub fn work_per_unit(unit_count: Size, zone_count: Size) -> Int {
  unit_count + zone_count * zone_count
}
