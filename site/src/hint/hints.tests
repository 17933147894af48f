import ../land/sites { great_pass }
import ../land/surveyor

test "a house's hint says who depends on it, and what a click would do" {
  var world = World { empire: Empire(1), fox: none }
  expect about_site(world, great_pass, :smudge)
    == "Thunder Pass has Cinnabar, Longmillet and Goldreed at its mercy. Click to smudge it."
  expect about_site(world, great_pass + 1, :forgery)
    .ends_with("Pass copies for 2 provinces. Click to hire a forger.")

  for house in 20..25 { world.empire.set_mischief(house, :smudge) }
  expect about_site(world, 20, :smudge).ends_with("Click to clean it.")
  expect about_site(world, 25, :smudge).ends_with("clean another house first.")
}

test "the player is told when every province has three roads, and not before" {
  var empire = Empire(1)
  loop {
    roads = surveyor.next_works(empire.atlas, empire.network)
    expect about_empire(empire).starts_with("Three roads") == roads.is_empty()
    if roads.is_empty() { break }
    empire.build(roads)
  }
}

test "a house can be smudged when the fifth fault is the fox's, since she leaves with it" {
  var world = World(1)
  for house in 20..24 { world.toggle_mischief(house, :smudge) }
  world.let_fox_loose()
  world.step(0.1)
  expect world.empire.mischief.size == 5
  expect about_site(world, 30, :smudge).ends_with("Click to smudge it.")
}

test "whatever is faulty, and wherever the fox is, a click on a house does what its hint says" {
  var world = World(1)
  world.send_fox_away()
  first = each(great_pass, 20)
  for house in first..first + each(0..=5) { world.toggle_mischief(house, :forgery) }
  if each(false, true) { world.let_fox_loose() }

  // By then she's sitting at the pass, trotting away from it, or sitting somewhere else.
  for _ in 0..each(1, 100, 160) { world.step(0.25) }
  for house in great_pass..world.empire.atlas.places.size {
    var clicked = copy world
    clicked.toggle_mischief(house, :smudge)
    outcome = match (world.empire.mischief.get(house), clicked.empire.mischief.get(house)) {
      (some(_), none) => "Click to clean it."
      (none, some(:smudge)) => "Click to smudge it."
      (none, none) => "To spoil it, clean another house first."
      else => panic("no click does that")
    }

    expect about_site(world, house, :smudge).ends_with(outcome)
  }
}

test "during a hunt, a house's hint says whether it's a suspect, and nothing of where he is" {
  var one = World(1), other = World(1)
  one.start_hunt(great_pass, 7)
  other.start_hunt(great_pass + 1, 7)
  expect about_site(one, great_pass, :forgery)
    .ends_with("mercy. It's a suspect. Click to accuse it.")
  expect about_empire(one.empire).starts_with("Blue diamonds")
  for house in great_pass..one.empire.atlas.places.size {
    hint = about_site(one, house, :smudge)
    expect hint == about_site(other, house, :smudge)
    expect hint.ends_with("is on no route. It's not a suspect.") != one.empire.suspects().has(house)
  }
}

test "no hint is longer than the one that there's room for, even at a house that all depend on" {
  var world = World(each(1, 2, 3))
  for road in world.empire.network.roads.filter(one => one.a == 0)[1..] {
    world.empire.demolish(road)
  }

  for house in 20..25 { world.toggle_mischief(house, :smudge) }
  if each(false, true) { world.start_hunt(great_pass, 7) }
  room = longest(world.empire.atlas).size
  sizes =
    List.filled_by(world.empire.atlas.places.size, site => about_site(world, site, :forgery).size)
  expect sizes.all(size => size <= room) and sizes.any(size => size > room - 15)
}
