fn road(a: Site, b: Site, cost: u16 = 4) -> Road { Road { a, b, length: 100, cost } }

fn hamlet() -> Network { Network([:house, :house, :seat], stone: 10) }

test "a road runs both ways, and costs its stone until it's torn up" {
  var network = hamlet()
  network.build(road(0, 1))
  network.build(road(1, 3, cost: 5))
  expect network.joins(1, 0) and network.joins(0, 1) and not network.joins(0, 3)
  expect network.stone == 1

  network.demolish(1, 0)
  expect network.roads == [road(1, 3, cost: 5)] and network.stone == 5
}

test "tearing up a road that isn't there changes nothing" {
  var network = hamlet()
  network.build(road(0, 1))
  network.demolish(0, 2)
  expect network.roads == [road(0, 1)] and network.stone == 6
}

test "a road needs a relay house, two real sites and enough stone, and can't be laid twice" {
  var network = hamlet()
  network.build(road(0, 1))
  expect network.can_build(road(1, 2, cost: 6))
  expect not network.can_build(road(1, 2, cost: 7))
  expect not network.can_build(road(0, 3))
  expect not network.can_build(road(1, 4))
  expect not network.can_build(road(0, 1))
}
