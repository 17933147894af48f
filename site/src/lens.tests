const wide = Lens { canvas_size: vec2(1000, 500) }

test "at first the whole map fits, in the middle of the canvas" {
  expect wide.to_canvas(Vec2.zero()) == vec2(150, 0) and wide.to_canvas(map_size) == vec2(850, 500)
}

test "zooming keeps the point under the pointer where it is" {
  var lens = wide
  lens.follow(Motion { x: 600.0, y: 200.0, scale: 3.0 })
  expect lens.zoom == 3
  expect (lens.to_map(vec2(600, 200)) - wide.to_map(vec2(600, 200))).length() < 0.01
}

test "the map can't be dragged or zoomed out of sight" {
  var lens = wide
  lens.follow(Motion { x: 500.0, y: 250.0, scale: 100.0 })
  lens.follow(Motion { x: 0.0, y: 0.0, dx: 1e6, dy: 1e6 })
  expect lens.zoom == most_zoom and lens.to_canvas(Vec2.zero()).length() < 0.01

  lens.follow(Motion { x: 0.0, y: 0.0, scale: 0.0 })
  expect lens == wide
}
