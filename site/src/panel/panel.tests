import shading { vec2 }
import test_tabs { BrowserTab, css, open_tab }
import ../court/world { World }
import ../land/sites { great_pass }
import ../testing/pixels { glaze_at }
import ../testing/tabs { open_paused, open_world, skip_ahead }

with test_tabs

test "the player is asked before a new empire replaces the roads that they've built" {
  tab = open_tab("/")
  tab.click(css("button.primary"))
  built = tab.texts(css(".province h2, .stone, .tally"))
  tab.click("New empire")
  expect tab.texts(css(".province h2, .stone, .tally")) == built
  tab.click("Keep this one")
  expect tab.texts(css(".province h2, .stone, .tally")) == built

  tab.click("New empire")
  tab.click("Found a new one")
  founded = tab.texts(css(".province h2, .stone, .tally"))
  expect founded != built

  // Nothing has been built in this one.
  tab.click("New empire")
  expect tab.texts(css(".province h2, .stone, .tally")) != founded
}

fn names_in_view(tab: BrowserTab) -> Int {
  map = tab.bounding_box(css("canvas"))
  tab.bounding_boxes(css(".label")).count(name => name.overlaps(map))
}

test "a new empire shows its whole map and has its fox, and keeps the pace and the mischief" {
  set_time_limit(1200s)
  tab = open_paused(1328, 720)
  for choice in ["Forge", "Fast"] { tab.click(choice) }
  for _ in 0..2 { tab.press("+") }
  expect names_in_view(tab) == 0

  tab.click("New empire")
  expect tab.count(css("dialog")) == 0 and names_in_view(tab) == 10
  expect tab.texts(css(".segmented [aria-pressed=true]")) == ["Forge", "Fast"]
  expect tab.is_checked("Let the fox do the smudging") and tab.is_visible("1 of 5 faulty")
}

test "the panel reports on the empire and the chosen province, as a forger does his work" {
  set_time_limit(1200s)
  tab = open_world()
  atlas = World(1).empire.atlas
  expect tab.texts(css("h2")) == ["“Spare the carp”", atlas.places[2].name]
  expect tab.texts(css(".tally")) == ["7 of 10 fly a true edict", "3 of 10 have three roads"]
  expect tab.texts(css(".province p"))
    == ["It believes 17 false tiles.", "Only one route. It's at the mercy of"]
  expect tab.count(css(".copy.missing")) == 2

  tab.click(atlas.places[great_pass].name)
  expect tab.texts(css(".faulty")) == ["0 of 5 faulty"]
  tab.click("Forge")
  tab.click(atlas.places[great_pass].name)
  tab.click("Pause")
  skip_ahead(tab, 12s)
  expect tab.texts(css(".faulty")) == ["1 of 5 faulty"]
  expect tab.texts(css(".belief")) == ["It believes 17 false tiles."]
  expect glaze_at(tab, atlas.at(great_pass) - vec2(0, 51)) == :ivory  // This is the forger's skull.

  tab.click("Fast")
  skip_ahead(tab, 4s)
  expect tab.texts(css(".belief")) == ["It believes 63 false tiles."]
  expect tab.attribute(css(".vote > svg rect:first-child"), "fill") == "rgb(148 39 208)"
  expect tab.attribute(css(".edict rect:first-child"), "fill") == "rgb(165 219 232)"
}
