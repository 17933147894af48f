import ../land/sites { great_pass }
import ../land/surveyor
import ../rules/mosaic { Glaze, Mosaic, tile_count }
import ./works

test "a world opens with the marches misled by the fox" {
  empire = World(u32(each(1..6))).empire
  expect empire.mischief.keys() == [great_pass]
  expect empire.provinces[..3].all(province => province.report.verdict() == :misled)
}

test "the player's first mischief sends the fox away, with her smudge" {
  var world = World(1)
  world.toggle_mischief(30, :forgery)
  expect world.fox is none and world.empire.mischief.keys() == [30]
}

test "a click on the fox's house cleans it" {
  var world = World(1)
  world.toggle_mischief(great_pass, :smudge)
  expect world.empire.mischief.is_empty()
}

test "a sixth house is left careful, until one of the five is cleaned" {
  var world = World(1)
  for house in 20..26 { world.toggle_mischief(house, :smudge) }
  expect world.empire.mischief.keys() == [20, 21, 22, 23, 24]

  world.toggle_mischief(21, :smudge)
  world.toggle_mischief(25, :forgery)
  expect world.empire.mischief.keys().sorted() == [20, 22, 23, 24, 25]
  expect world.empire.mischief.get(25) == :forgery
}

// A number picks one of the things that a move could be about. Only `watch` lets any time pass.
type Move = toggle(u8, Mischief) | tear_up(u8) | survey(u8) | decree(Bool) | loose_fox | watch(u8)
type Moves = List<Move> where it.size <= 40

fn pick<T: Copy>(choices: [T], number: u8) -> T? {
  if choices.is_empty() { none } else { choices[number % choices.size] }
}

fn play(edit world: World, move: Move) {
  (atlas, plans) = (world.empire.atlas, world.empire.provinces.map(province => province.plan))
  match move {
    :toggle(number, kind) => {
      houses = plans.flat_map(plan => plan.routes).flat_map(route => route)
      world.toggle_mischief(pick(houses, number) else return, kind)
    }
    :tear_up(number) => {
      used = plans.flat_map(plan => atlas.trails_ridden(plan))
      road = pick(used, number) else return
      works.between(world.empire, road.a, road.b).carry_out(edit world.empire)
    }
    :survey(number) => {
      roads =
        surveyor.roads_needed(atlas, world.empire.network, number % 10 + 1) else panic("no room")
      if surveyor.cost_of(roads) <= world.empire.network.stone { world.empire.build(roads) }
    }
    :decree(is_own) => world.empire.decree(if is_own { Mosaic.plain(:jade) } else { none })
    :loose_fox => world.let_fox_loose()
    :watch(frames) => for _ in 0..frames { world.step(0.25) }
  }
}

// What a tile becomes on these routes, worked out with none of the rules' code.
fn plain_vote(empire: Empire, routes: [List<Site>], tile: Size) -> Glaze {
  glazes = routes.map(route => {
    marks =
      route.filter_map(house => edicts.fault_of(house, try empire.mischief.get(house)).marks[tile])
    marks.last() else empire.edict.picture.tiles[tile]
  })

  match glazes {
    [only] => only
    [one, two] if one == two => one
    [one, two, three] if one == two or one == three => one
    [_, two, three] if two == three => two
    else => :bare
  }
}

test "after any game, each flag settles on what today's routes and houses make of the edict" (
  moves: Moves,
  is_inked: [Bool; tile_count],
) {
  set_time_limit(120s)
  var world = World(1)
  for move in moves { play(edit world, move) }

  var purpled = Mosaic.plain(:gold)
  for tile in 0..tile_count {
    if is_inked[tile] { purpled.tiles[tile] = :ink }
  }

  for edict in [Mosaic.plain(:gold), purpled] {
    world.empire.decree(edict)
    for _ in 0..60 { world.empire.step(1.0) }
    for province in world.empire.provinces {
      var is_stained = false
      for tile, glaze in province.report.belief.tiles {
        expect glaze == plain_vote(world.empire, province.plan.routes, tile)
        if glaze != :bare and glaze != edict.tiles[tile] { is_stained = true }
      }

      expect (province.report.verdict() == :misled) == is_stained
    }
  }
}

test "a hunt sends the fox away and cleans every house, and nobody can undo that until it ends" {
  var world = World(1)
  for house in 20..24 { world.toggle_mischief(house, :forgery) }
  world.let_fox_loose()
  world.step(0.1)
  world.start_hunt(great_pass, 7)
  before = copy world
  world.let_fox_loose()
  for house in [great_pass, 20, 30] { world.toggle_mischief(house, :smudge) }
  expect world.fox is none and world.empire.mischief.is_empty()
  expect world.empire.suspects() == before.empire.suspects() and world.outcome is none

  world.end_hunt(none)
  expect world.fox is none and world.empire.mischief.is_empty()
}

test "he's only caught if he's accused, and that's remembered until there's new mischief" {
  var world = World(1)
  (accused, is_caught) = each<(Site?, Bool)>((great_pass, true), (12, false), (none, false))
  world.start_hunt(great_pass, 7)
  world.end_hunt(accused)
  for move in [Move.tear_up(0), :survey(0), :decree(true), :watch(100)] { play(edit world, move) }
  expect world.outcome == Outcome { house: great_pass, is_caught }

  match each(0..3) {
    0 => world.toggle_mischief(30, :smudge)
    1 => world.let_fox_loose()
    else => world.start_hunt(12, 7)
  }

  expect world.outcome is none
}
