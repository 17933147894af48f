test "every site is on dry land, inside the map, and clear of the others" (seed: u16) {
  land = Terrain(seed)
  places = settle(land, seed)
  for index, place in places {
    expect 0 < place.at.x < map_size.x and 0 < place.at.y < map_size.y
    expect land.distance_to_coast(place.at) > 15 and land.across_river(place.at).abs() > 15
    for other in places[..index] {
      expect (other.at - place.at).length() > 70 and other.name != place.name
    }
  }
}

test "three provinces lie beyond the great range, and two beyond the lesser" (seed: u16) {
  land = Terrain(seed)
  places = settle(land, seed)
  regions = places.filter(place => place.kind == :seat).map(seat => land.region(seat.at))
  expect regions
    == List.filled(3, terrain.Region.marches)
      + [:highlands, :highlands]
      + List.filled(5, :heartland)
  expect places[great_pass].is_pass
  expect places.filter(place => place.is_pass).all(pass => land.distance_to_ridge(pass.at) < 1)
}
