test "the junks never run aground" (seed: u16, seconds: u16) {
  land = Terrain(seed)
  expect junks(land, F64(seconds)).all(junk => land.distance_to_coast(junk.at) < -25)
}
