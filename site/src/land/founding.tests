test "a new empire has one pass to mend, and the stone to give every province three routes" {
  (atlas, first_roads) = found(u32(each(0..12)))
  plans = plans_for(first_roads)
  expect plans[..3].all(plan => plan.routes.size == 1 and plan.nearest_bottleneck == [great_pass])
  expect plans[3..5].all(plan => plan.routes.size == 2)

  var network = first_roads
  for _ in 0..province_count {
    for road in surveyor.next_works(atlas, network) { network.build(road) }
  }

  expect plans_for(network).all(plan => plan.routes.size == 3)
  expect network.stone == spare_stone
}

test "the surveyor asks for nothing where there are three routes, and for a mountain road in the marches" {
  (atlas, network) = found(1)
  for plan in plans_for(network) {
    needed =
      surveyor.roads_needed(atlas, network, plan.seat) else panic("there's no room for three")
    expect needed.is_empty() == (plan.routes.size == 3)
    if plan.nearest_bottleneck == [great_pass] {
      expect needed.count(road => atlas.crosses_mountains(road.a, road.b)) >= 2
    }
  }
}
