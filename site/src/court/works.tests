fn mountain_trails(empire: Empire) -> List<Road> {
  empire.atlas.trails.filter(trail => empire.atlas.crosses_mountains(trail.a, trail.b))
}

test "dragging builds a road, and dragging back tears it up again" {
  var empire = Empire(1)
  (trail, stone) = (mountain_trails(empire)[0], empire.network.stone)
  between(empire, trail.a, trail.b).carry_out(edit empire)
  expect empire.network.joins(trail.a, trail.b) and empire.network.stone == stone - trail.cost

  between(empire, trail.b, trail.a).carry_out(edit empire)
  expect not empire.network.joins(trail.a, trail.b) and empire.network.stone == stone
}

test "nothing is built out of reach, or once the stone has run out" {
  var empire = Empire(1)
  expect between(empire, 0, 1) == :blocked(:too_far)

  trails = mountain_trails(empire)
  for trail in trails { between(empire, trail.a, trail.b).carry_out(edit empire) }
  last = trails[trails.size - 1]
  expect between(empire, last.a, last.b) == :too_dear(last)
}
