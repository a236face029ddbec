import random
import ./samples { FewStops, each_stop_alone, model_loss, random_village }

expect Loss { income: 999 } < Loss { protected: 1 }
expect Loss { fares: 999 } < Loss { income: 1 }

test "a grid's loss is the model's, less what every plan loses" (size: FewStops, seed: Int) {
  village = random_village(size, seed)
  var rng = random.new(seed)
  zone_of: List<Size> = List.filled_by(size, _ => rng.below(3))
  loss = Grid.of_stops(village).between_sets(zone_of.map(zone => some(zone)), 3).loss()

  (protected, income, fares) = model_loss(village, each_stop_alone(village))
  expect (loss.protected + protected, loss.income + income, loss.fares + fares)
    == model_loss(village, zone_of)
}

test "joining two bundles loses what was foretold" (size: FewStops, seed: Int) {
  grid = Grid.of_stops(random_village(size, seed))
  (a, b) = (grid.at(0, 1).joined(grid.at(1, 1)), grid.at(0, size - 1).joined(grid.at(0, 0)))
  expect a.joined(b).loss() == a.loss().plus(b.loss()).plus(a.loss_of_joining(b))
}
