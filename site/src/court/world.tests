import ../land/sites { great_pass }

test "a world opens with the marches misled by the fox" {
  empire = World(u32(each(1..6))).empire
  expect empire.mischief.keys() == [great_pass]
  expect empire.provinces[..3].all(province => province.report.verdict() == :misled)
}

test "the player's first mischief sends the fox away, with her smudge" {
  var world = World(1)
  world.toggle_mischief(30, :forgery)
  expect world.fox is none and world.empire.mischief.keys() == [30]
}

test "a click on the fox's house cleans it" {
  var world = World(1)
  world.toggle_mischief(great_pass, :smudge)
  expect world.empire.mischief.is_empty()
}
