// Zones that are being filled one stop at a time, with what they've lost so far.
import ./loss { Bundle, Grid, Loss, no_journeys }
import ./village { Stop }
import ./zoning { Zone, is_zoning }

// A stop that isn't placed yet has no zone, and its journeys aren't counted.
pub type Layout { pub readonly zone_of: List<Zone?>, pub readonly loss: Loss, zones: Grid }
  claim every place in @zone_of {
    if place is some(zone) { zone < @zones.size }
  }

// One stop's journeys, bundled by the zone at their other end.
pub type Links { pub readonly stop: Stop, to_zone: List<Bundle>, to_itself: Bundle, loss: Loss }

pub fn Layout.new(stops: Grid, take zone_of: List<Zone?>, zone_count: Size) -> Layout {
  proved require zone_of.size == stops.size
  proved require every place in zone_of {
    if place is some(zone) { zone < zone_count }
  }

  claim result.zone_of == old zone_of and result.zone_count() == zone_count

  zones = stops.between_sets(zone_of, zone_count)
  Layout { zone_of, loss: zones.loss(), zones }
}

pub fn Layout.zone_count(self) -> Size { @zones.size }

// A layout with only the pinned stops in it.
pub fn Layout.of_pins(stops: Grid, zone_count: Size) -> Layout {
  proved require stops.pinned <= zone_count
  claim result.is_for(stops, zone_count)

  zone_of =
    List.filled_by(stops.size, stop => if stop < stops.pinned { some(Zone(stop)) } else { none })
  Layout.new(stops, zone_of, zone_count)
}

// Whether it has a place for each of these stops, the pinned ones in theirs, and this many zones.
pub spec fn Layout.is_for(self, stops: Grid, zone_count: Int) -> Bool {
  @zone_of.size == stops.size
    and @zones.size == zone_count
    and stops.pinned <= zone_count
    and every stop in 0..stops.pinned { @zone_of[stop] == stop }
}

pub spec fn Layout.is_finished(self) -> Bool {
  every place in @zone_of { place is not none }
}

// Whether the links are for one of its stops, and have a bundle for each of its zones.
pub spec fn Layout.can_place(self, links: Links) -> Bool {
  links.stop < @zone_of.size and links.to_zone.size == @zones.size
}

pub fn Layout.links(self, stops: Grid, stop: Stop) -> Links {
  proved require @zone_of.size == stops.size, stop < stops.size, @zone_of[stop] is none
  claim result.stop == stop, @can_place(result)

  var to_zone = List.filled(@zones.size, no_journeys), loss = stops.at(stop, stop).loss()
  for other, place in @zone_of {
    if place is some(zone) { to_zone[zone] = to_zone[zone].joined(stops.at(stop, other)) }
  }

  for bundle in to_zone { loss = loss.plus(bundle.loss()) }
  Links { stop, to_zone, to_itself: stops.at(stop, stop), loss }
}

// The layout's whole loss if the stop were placed in this zone.
pub fn Layout.loss_with(self, links: Links, zone: Zone) -> Loss {
  require links.to_zone.size == @zone_count(), zone < @zone_count()

  var total = @loss.plus(links.loss)
  for other, bundle in links.to_zone {
    total = total.plus(@zones.at(zone, other).loss_of_joining(bundle))
  }

  inside = @zones.at(zone, zone).joined(links.to_zone[zone])
  total.plus(inside.loss_of_joining(links.to_itself))
}

pub fn Layout.place(edit self, links: Links, zone: Zone) {
  proved require @can_place(links), zone < @zone_count()
  claim @zone_of == (old @zone_of).with_item_at(links.stop, zone),
    @zone_count() == old @zone_count()

  @loss = @loss_with(links, zone)
  for other, bundle in links.to_zone { @zones.add(zone, other, bundle) }
  @zones.add(zone, zone, links.to_itself)
  @zone_of[links.stop] = zone
}

pub fn Layout.finished_zones(self) -> List<Zone> {
  proved require @is_finished()
  claim is_zoning(result, @zone_of.size, @zone_count())

  @zone_of.map(zone => zone else panic("every stop is placed"))
}

// Roughly how many bundles it takes to weigh one stop against every zone. The searches measure
// their work in bundles and not in time, so that the same files always give the same plan.
pub fn work_per_stop(stop_count: Size, zone_count: Size) -> Int {
  stop_count + zone_count * zone_count
}
