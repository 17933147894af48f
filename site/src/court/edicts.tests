test "none of the emperor's edicts has ink or a gap in it" {
  for one in all {
    expect not one.picture.tiles.has(:ink) and not one.picture.tiles.has(:bare)
  }
}

test "a smudge is big enough to see, and leaves at least half of the picture" {
  marks = fault_of(Size(each(0..100)), :smudge).marks
  expect 8 <= marks.count(mark => mark == some(:ink)) <= 32
}

expect fault_of(12, :forgery) == fault_of(40, :forgery)
expect fault_of(12, :smudge) != fault_of(40, :smudge)

test "whatever the lot, a hidden scribe's blot has ink in it" (lot: u32) {
  expect blot(lot).marks.count(mark => mark == some(:ink)) >= 8
}
