// With no GPU, time stands still and the panel works as ever. Most of these tests do without one.
import test_tabs { css, open_tab }
import ../court/world { World }
import ../land/sites { great_pass }
import ../land/surveyor
import ../viewer { click_on, open_undrawn }

with test_tabs

test "a copy that came by an old road isn't blamed on a new one" {
  var empire = World(1).empire
  empire.build(surveyor.roads_needed(empire.atlas, empire.network, 2) else panic("no room"))

  // The way through the smudged pass was the first route, in orange. It's now the third, in green.
  expect empire.province(2).plan.routes.map(route => route.has(great_pass)) == [false, false, true]

  tab = open_tab("/")
  expect tab.attribute(css(".copy:not(.missing)"), "style") == "border-color: rgb(240, 127, 19);"
  tab.click(css("button.primary"))
  expect tab.attribute(css(".copy:not(.missing)"), "style") == "border-color: rgb(15, 157, 88);"
}

test "a province that's still misled on its three new routes is told why" {
  tab = open_tab("/")
  tab.click(css("button.primary"))
  expect tab.texts(css(".province p")) == [
    "It believes 17 false tiles. That came by its old routes.",
    "Three independent routes, so no single house can mislead it.",
  ]
}

test "a bottleneck's button is disabled while five other houses are faulty" {
  set_time_limit(1200s)
  tab = open_undrawn()
  atlas = World(1).empire.atlas
  for house in 20..25 {
    expect tab.is_enabled("Thunder Pass")
    click_on(tab, atlas.at(house))
  }

  expect tab.is_disabled("Thunder Pass")
}
