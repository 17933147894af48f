test "a road is the same line from either end, and its own points lie on it" {
  atlas = Atlas(1)
  for trail in atlas.trails {
    (out, back) = (Course.between(atlas, trail.a, trail.b), Course.between(atlas, trail.b, trail.a))
    expect (out.point(0.3) - back.point(0.7)).length() < 0.01
    expect (out.point(1) - atlas.at(trail.b)).length() < 0.01
    expect back.locate(out.point(0.3)).1 < 0.01
  }
}
