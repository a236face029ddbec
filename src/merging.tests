import ./samples { FewZones, each_stop_alone, model_loss, random_village, village_of }
import ./village { Village }

type SomeStops = Int where 2 <= it <= 9

test "a table that was made from zones gives those zones back" {
  zone_of: List<Size> = [0, 1, 0, 2, 1, 0]
  prices = [[100, 300, 500], [300, 200, 400], [500, 400, 0]]
  village = village_of(6, (a, b) => prices[zone_of[a]][zone_of[b]])
  expect matching_groups(Grid.of_stops(village)) == zone_of
}

fn merged(zone_of: [Size], kept: Size, gone: Size) -> List<Size> {
  zone_of.map(zone => if zone == gone { kept } else { zone })
}

fn expect_the_models_groups(village: Village) {
  alone = each_stop_alone(village)
  group_of = matching_groups(Grid.of_stops(village))
  expect model_loss(village, group_of) == model_loss(village, alone)
  for a in alone {
    for b in 0..a {
      is_free = model_loss(village, merged(alone, a, b)) == model_loss(village, alone)
      expect (group_of[a] == group_of[b]) == is_free
    }
  }
}

test "two stops are grouped just when that changes no fare" (size: SomeStops, seed: Int) {
  expect_the_models_groups(random_village(size, seed))
}

test "with a step, they're grouped just when that changes no rounded fare" (
  size: SomeStops,
  seed: Int,
) {
  expect_the_models_groups(samples.with_price_step(random_village(size, seed), seed))
}

fn model_merge(village: Village, zone_of: [Size], limit: Int) -> List<Size> {
  zones = Set.of(zone_of).keys()
  if zones.size <= limit {
    return zone_of.map(zone => zones.find(zone) else panic("it's there"))
  }

  var choices = List<List<Size>>()
  for at, kept in zones {
    for gone in zones[at + 1..] { choices.push(merged(zone_of, kept, gone)) }
  }

  best = choices.min_by(choice => model_loss(village, choice)) else panic("there are two zones")
  model_merge(village, best, limit)
}

test "each merge is the one that loses least" (size: SomeStops, limit: FewZones, seed: Int) {
  village = random_village(size, seed)
  stops = Grid.of_stops(village)
  group_of = matching_groups(stops)
  groups = stops.between_sets(group_of.map(group => some(group)), Set.of(group_of).size)
  zone_of_group = merge_groups(groups, limit)
  expect group_of.map(group => zone_of_group[group]) == model_merge(village, group_of, limit)
}

test "pinned stops are neither grouped nor merged, though their fares match" {
  each_alone = List.filled_by(4, stop => some(Size(stop)))
  village = village_of(4, (_, b) => if b == 3 { 500 } else { 200 })
  stops = Grid.of_stops(village).between_sets(each_alone, 4, pinned: 2)
  expect matching_groups(stops) == [0, 1, 0, 2]
  expect merge_groups(stops, 2)[..2] == [0, 1]
}
