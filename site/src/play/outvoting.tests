// These tests smudge a pass, and then outvote it with roads.
import shading { vec2 }
import test_tabs { css }
import ../court/edicts
import ../court/world { World }
import ../land/sites { great_pass }
import ../land/surveyor
import ../paint/flags
import ../panel/wording
import ../testing/hands { click_on }
import ../testing/pixels { color_at, is_gray, is_purple, mosaic_at }
import ../testing/readings { standing, tally_in }
import ../testing/tabs { open_undrawn, open_world, pass_time, skip_ahead }

test "a smudge at the only pass stains a region, and one at either of two leaves gaps"
    with test_tabs {
  set_time_limit(1200s)
  tab = open_world()
  atlas = World(1).empire.atlas
  (marches, highlands) = (atlas.at(2) + vec2(0, 40), atlas.at(5) + vec2(0, 40))
  expect not is_gray(color_at(tab, highlands))

  // The first click sends the fox away, and cleans the great pass.
  click_on(tab, atlas.at(great_pass + 1))
  click_on(tab, atlas.at(great_pass))
  skip_ahead(tab, 16s)
  expect is_purple(color_at(tab, atlas.at(great_pass) + vec2(0, 15)))
  expect is_purple(color_at(tab, marches)) and is_gray(color_at(tab, highlands))

  edict = edicts.all[0].picture
  blot = edicts.fault_of(great_pass, :smudge).marks
  flown = mosaic_at(tab, atlas.places[2].flag())
  for tile, glaze in flown.tiles { expect glaze == (blot[tile] else edict.tiles[tile]) }

  other_blot = edicts.fault_of(great_pass + 1, :smudge).marks
  for tile, glaze in mosaic_at(tab, atlas.places[5].flag()).tiles {
    expect glaze == (if other_blot[tile] is none { edict.tiles[tile] } else { :bare })
  }

  // Under that flag hang the two copies that disagreed, and just one of them has ink on it.
  inked = flags.slots_under(atlas.places[5].flag(), [])[..2]
    .count(slot => mosaic_at(tab, slot.center, width: 16).tiles.count(glaze => glaze == :ink) >= 5)
  expect inked == 1
}

test "the surveyor's roads free a province from the smudged pass" with test_tabs {
  set_time_limit(1200s)
  tab = open_world()
  empire = World(1).empire
  tab.click("Let the fox do the smudging")
  click_on(tab, empire.atlas.at(great_pass))
  expect tab.has_text(css(".hint"), "at its mercy. Click to clean it.")
  cost = surveyor.cost_of(surveyor.roads_needed(empire.atlas, empire.network, 2) else [])
  tab.click("Surveyor's roads: {cost} stone")
  skip_ahead(tab, 16s)
  expect tab.texts(css(".province p")) == [
    "It flies the exact edict, in spite of 1 bad copy.",
    "Three independent routes, so no single house can mislead it.",
  ]
  expect mosaic_at(tab, empire.atlas.places[2].flag()) == empire.edict.picture
  expect tab.texts(css(".stone")) == ["{empire.network.stone - cost} in store"]
  expect tab.is_disabled("No roads to survey")
}

// ## README.md's example

test "the README's example runs as shown, for a reader who starts once the fox has moved on"
    with test_tabs {
  set_time_limit(1200s)
  tab = open_undrawn()
  pass_time(tab, 45s)
  expect tab.is_visible("1 of 5 faulty")
    and tab.attribute("Thunder Pass", "aria-pressed") == "false"

  tab.click("Let the fox do the smudging")
  pass_time(tab, 20s)
  expect tally_in(tab) == "10 of 10 fly a true edict"
  expect standing(tab) == ["Longmillet", "0 of 5 faulty", "105 in store"]
  expect tab.texts(css(".routes, .bottleneck button"))
    == ["Only one route. It's at the mercy of", "Thunder Pass"]

  tab.click("Thunder Pass")
  pass_time(tab, 20s)
  expect tally_in(tab) == "7 of 10 fly a true edict"
  expect tab.has_text(css(".belief"), "It believes 17 false tiles.")

  tab.click("Surveyor's roads: 32 stone")
  expect tab.has_text(css(".routes"), "Three independent routes")
  pass_time(tab, 20s)
  expect tab.has_text(css(".belief"), "It flies the exact edict, in spite of 1 bad copy.")
  expect tab.is_visible("1 of 5 faulty") and tally_in(tab) == "9 of 10 fly a true edict"
  tab.click("Cinnabar")
  expect tab.has_text(css(".belief"), "It believes 17 false tiles.")
}

// Each step's outcome has to show within twenty seconds, and to last until the reader goes on.
fn expect_to_settle(edit world: World, pause: Int, true_flags: Int, belief: Str) {
  for quarter in 1..=(20 + pause) * 4 {
    world.step(0.25)
    if quarter < 20 * 4 { continue }
    exact = world.empire.provinces.count(province => province.report.verdict() == :exact)
    expect exact == true_flags
    expect wording.about_belief(world.empire.province(2).report) == belief
  }
}

test "it runs the same wherever the fox has got to, and however long the reader takes over a step" {
  set_time_limit(120s)
  var world = World(1)
  pause = each(0, 7, 26, 33, 61, 150, 400)
  for _ in 0..pause * 4 { world.step(0.25) }
  world.send_fox_away()
  expect_to_settle(edit world, pause, 10, "It flies the exact edict.")

  world.toggle_mischief(great_pass, :smudge)
  expect_to_settle(edit world, pause, 7, "It believes 17 false tiles.")

  roads = surveyor.roads_needed(world.empire.atlas, world.empire.network, 2) else panic("no room")
  world.empire.build(roads)
  expect_to_settle(edit world, pause, 9, "It flies the exact edict, in spite of 1 bad copy.")
}
