import ./land/terrain { map_size }

test "a diamond stands on the roof of a large map, and sinks to the ring's center on a small one" {
  (scale, rise) = each<(F32, F32)>((2, 22), (1, 22), (0.5, 14), (0.25, 5))
  (atlas, lens) = (Atlas(1), Lens { canvas_size: map_size * scale })
  expected = lens.to_canvas(atlas.at(20) - vec2(0, rise))
  expect (diamond_spot(atlas, lens, 20) - expected).length() < 0.01
}
