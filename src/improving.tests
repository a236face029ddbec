import ./samples { FewStops, model_loss, random_village, village_of }

fn all_in_one_zone(stops: Grid, zone_count: Size) -> Layout {
  Layout.new(stops, List.filled_by(stops.size, _ => some(Zone(0))), zone_count)
}

test "the result never loses more than the start" (size: FewStops, seed: Int, max_work: u16) {
  village = random_village(size, seed)
  stops = Grid.of_stops(village)
  start = all_in_one_zone(stops, 3)
  expect model_loss(village, improve(stops, start, max_work).finished_zones())
    <= model_loss(village, start.finished_zones())
}

test "it finds the zones that a table was made from, with no help from merging" {
  stops = Grid.of_stops(village_of(30, (a, b) => 200 + 100 * (a % 5 - b % 5).abs()))
  expect improve(stops, all_in_one_zone(stops, 5), 1_000_000).loss == no_loss
}

test "pinned stops stay in their zones, though they'd lose less together" {
  each_alone = List.filled_by(8, stop => some(Size(stop)))
  village = village_of(8, (a, b) => 200 + 100 * (a / 4 - b / 4).abs())
  stops = Grid.of_stops(village).between_sets(each_alone, 8, pinned: 2)
  start = Layout.new(stops, List.filled_by(8, stop => some(Zone(stop % 2))), 2)
  expect improve(stops, start, 100_000).finished_zones()[..2] == [0, 1]
}
