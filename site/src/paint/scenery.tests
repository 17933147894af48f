import ../land/founding

test "a new road through the mountains clears the peaks that stood on it" {
  (atlas, _) = founding.found(1)
  road = atlas.trails.first_where(trail => atlas.crosses_mountains(trail.a, trail.b))
    else panic("no trail")
  (before, after) = (clear_for(plant(atlas), atlas, []), clear_for(plant(atlas), atlas, [road]))
  expect before.any(feature => feature.kind == :peak and not feature.is_clear(atlas, [road]))
  expect after.all(feature => feature.is_clear(atlas, [road]))
  expect after.size > before.size - 30
}
