test "the fox goes from house to house, and only the one that she sits by is smudged" {
  var empire = Empire(1), visited = Set<Site>()
  var fox = Fox(empire)
  for _ in 0..1200 {
    fox.step(edit empire, 0.25)
    expect empire.mischief.keys() == (if fox.seconds_sat > 0.0 { [fox.house] } else { [] })
    if fox.seconds_sat > 0.0 {
      expect (fox.at - empire.atlas.at(fox.house)).length() < 75
      visited.add(fox.house)
    }
  }

  expect visited.size >= 5
}

test "she leaves the player's own mischief as she found it" {
  var empire = Empire(1)
  empire.set_mischief(great_pass, :forgery)
  var fox = Fox(empire)
  fox.step(edit empire, 1.0)
  fox.leave(edit empire)
  expect empire.mischief.get(great_pass) == :forgery
}
