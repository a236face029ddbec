test "a hamlet goes with the named zone of any of its stops, and not with its namesake" {
  places: List<Place> = [
    Place {},
    Place { hamlet: "Ford" },
    Place { hamlet: "North" },
    Place { zone: "South", hamlet: "Ford" },
    Place { zone: "North" },
    Place { hamlet: "North" },
  ]

  expect Placing { places, zone_names: ["South", "North"] }.blocks()
    == Blocks { of_stop: [2, 0, 3, 0, 1, 3], count: 4, pinned: 2 }
}
