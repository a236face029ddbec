test "a hamlet goes with the named zone of any of its stops, and not with its namesake" {
  requests: List<Request> = [
    Request {},
    Request { hamlet: "Ford" },
    Request { hamlet: "North" },
    Request { zone: "South", hamlet: "Ford" },
    Request { zone: "North" },
    Request { hamlet: "North" },
  ]

  expect Placing { requests, zone_names: ["South", "North"] }.blocks()
    == Blocks { of_stop: [2, 0, 3, 0, 1, 3], count: 4, pinned: 2 }
}
