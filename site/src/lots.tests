import ./court/edicts

test "fair lots give many blots" {
  blots = List.filled_by(20, _ => edicts.blot(FairLots {}.blot()))
  expect blots.count(blot => blot == blots[0]) < 5
}
