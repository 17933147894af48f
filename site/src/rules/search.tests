// Site 0 is the capital, site 1 is the seat, and the rest are houses.
fn search(roads: [(Site, Site, u16)]) -> Proposal {
  kinds: List<Kind> = [:capital, :seat] + List.filled(6, Kind.house)
  propose(kinds, roads.map(((a, b, length)) => Road { a, b, length, cost: 0 }), seat: 1, wanted: 3)
}

test "it gives up the shortest route, if that blocks two others" {
  found = search([(0, 2, 1), (2, 3, 1), (1, 3, 1), (2, 4, 5), (1, 4, 5), (0, 5, 5), (3, 5, 5)])
  expect found.routes == [[2, 4], [5, 3]]
  expect found.bottleneck == [2, 5]
}

test "of four routes, it leaves out the longest" {
  found =
    search([(0, 2, 1), (1, 2, 1), (0, 3, 9), (1, 3, 9), (0, 4, 2), (1, 4, 2), (0, 5, 3), (1, 5, 3)])
  expect found.routes == [[2], [4], [5]] and found.bottleneck.is_empty()
}

test "a pass is the bottleneck, however many roads lie on each side of it" {
  found =
    search([(0, 2, 1), (0, 3, 2), (2, 4, 1), (3, 4, 1), (4, 5, 1), (4, 6, 2), (1, 5, 1), (1, 6, 1)])
  expect found.routes == [[2, 4, 5]] and found.bottleneck == [4]
  expect found.is_near == [true, false, true, true, false, false, false, false]
}
