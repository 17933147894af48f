// These tests smudge a pass, and then outvote it with roads.
import shading { vec2 }
import test_tabs { css }
import ../court/edicts
import ../court/world { World }
import ../land/sites { great_pass }
import ../land/surveyor
import ../paint/flags
import ../testing/hands { click_on }
import ../testing/pixels { color_at, is_gray, is_purple, mosaic_at }
import ../testing/tabs { open_world, skip_ahead }

with test_tabs

test "a smudge at the only pass stains a region, and one at either of two leaves gaps" {
  set_time_limit(1200s)
  tab = open_world()
  atlas = World(1).empire.atlas
  (marches, highlands) = (atlas.at(2) + vec2(0, 40), atlas.at(5) + vec2(0, 40))
  expect not is_gray(color_at(tab, highlands))

  // The first click sends the fox away, and cleans the great pass.
  click_on(tab, atlas.at(great_pass + 1))
  click_on(tab, atlas.at(great_pass))
  skip_ahead(tab, 16s)
  expect is_purple(color_at(tab, atlas.at(great_pass) + vec2(0, 15)))
  expect is_purple(color_at(tab, marches)) and is_gray(color_at(tab, highlands))

  edict = edicts.all[0].picture
  blot = edicts.fault_of(great_pass, :smudge).marks
  flown = mosaic_at(tab, atlas.places[2].flag())
  for tile, glaze in flown.tiles { expect glaze == (blot[tile] else edict.tiles[tile]) }

  other_blot = edicts.fault_of(great_pass + 1, :smudge).marks
  for tile, glaze in mosaic_at(tab, atlas.places[5].flag()).tiles {
    expect glaze == (if other_blot[tile] is none { edict.tiles[tile] } else { :bare })
  }

  // Under that flag hang the two copies that disagreed, and just one of them has ink on it.
  inked = flags.slots_under(atlas.places[5].flag(), [])[..2]
    .count(slot => mosaic_at(tab, slot.center, width: 16).tiles.count(glaze => glaze == :ink) >= 5)
  expect inked == 1
}

test "the surveyor's roads free a province from the smudged pass" {
  set_time_limit(1200s)
  tab = open_world()
  empire = World(1).empire
  tab.click("Let the fox do the smudging")
  click_on(tab, empire.atlas.at(great_pass))
  expect tab.has_text(css(".hint"), "at its mercy. Click to clean it.")
  cost = surveyor.cost_of(surveyor.roads_needed(empire.atlas, empire.network, 2) else [])
  tab.click("Surveyor's roads: {cost} stone")
  skip_ahead(tab, 16s)
  expect tab.texts(css(".province p")) == [
    "It flies the exact edict, in spite of 1 bad copy.",
    "Three independent routes, so no single house can mislead it.",
  ]
  expect mosaic_at(tab, empire.atlas.places[2].flag()) == empire.edict.picture
  expect tab.texts(css(".stone")) == ["{empire.network.stone - cost} in store"]
  expect tab.is_disabled("No roads to survey")
}
