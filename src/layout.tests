import random
import ./samples { FewStops, random_village }

test "assigning stops one by one loses what assigning them at once does" (
  size: FewStops,
  seed: Int,
) {
  stops = Grid.of_stops(random_village(size, seed))
  var rng = random.new(seed), layout = Layout.new(stops, List.filled_by(size, _ => none), 3)
  var order = List.filled_by(size, stop => Unit(stop))
  rng.shuffle(edit order)
  for stop in order {
    layout.assign(layout.links(stops, stop), rng.below(3))
    expect layout == Layout.new(stops, layout.zone_of, 3)
  }
}

test "assigning a set of stops counts what it loses inside itself" (size: FewStops, seed: Int) {
  all_in_one = List.filled_by(size, _ => some(Size(0)))
  set = Grid.of_stops(random_village(size, seed)).between_sets(all_in_one, 1)
  var layout = Layout.new(set, [none], 1)
  layout.assign(layout.links(set, 0), 0)
  expect layout.loss == set.loss()
}
