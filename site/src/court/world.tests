import ../land/sites { great_pass }

test "a world opens with the marches misled by the fox" {
  empire = World(u32(each(1..6))).empire
  expect empire.mischief.keys() == [great_pass]
  expect empire.provinces[..3].all(province => province.report.verdict() == :misled)
}

test "the player's first mischief sends the fox away, with her smudge" {
  var world = World(1)
  world.toggle_mischief(30, :forgery)
  expect world.fox is none and world.empire.mischief.keys() == [30]
}

test "a click on the fox's house cleans it" {
  var world = World(1)
  world.toggle_mischief(great_pass, :smudge)
  expect world.empire.mischief.is_empty()
}

test "a sixth house is left careful, until one of the five is cleaned" {
  var world = World(1)
  for house in 20..26 { world.toggle_mischief(house, :smudge) }
  expect world.empire.mischief.keys() == [20, 21, 22, 23, 24]

  world.toggle_mischief(21, :smudge)
  world.toggle_mischief(25, :forgery)
  expect world.empire.mischief.keys().sorted() == [20, 22, 23, 24, 25]
  expect world.empire.mischief.get(25) == :forgery
}
