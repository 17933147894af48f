// The canvases are those of a small phone, upright and on its side, and of a laptop. Every name is
// given more room than the longest takes there.
test "in many empires, the middle of a site or its diamond is the site's, and a name's is its own" {
  set_time_limit(120s)
  atlas = Atlas(each(0..30))
  for (canvas_size, name_size) in [
    (vec2(360, 300), vec2(70, 14)), (vec2(524, 340), vec2(95, 18)), (vec2(1046, 600), vec2(95, 18)),
  ] {
    lens = Lens { canvas_size }
    sizes = Map.of(List.filled_by(10, index => Site(index + 1)), seat => (seat, name_size))
    for site, place in atlas.places {
      // A diamond stands from 5 to 22 above a house's foot.
      for height in [0, 5, 22] {
        at = lens.to_canvas(place.at - vec2(0, F32(height)))
        expect target_at(atlas, lens, sizes, at) == :site(site)
      }
    }

    for seat, size in sizes {
      at = name_spot(atlas, lens, seat) + vec2(0, size.y / 2)
      expect target_at(atlas, lens, sizes, at) == :name
    }
  }
}
