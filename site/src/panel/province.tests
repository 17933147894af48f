// With no GPU, time stands still and the panel works as ever. Most of these tests do without one.
import test_tabs { BrowserTab, css, open_tab, wait }
import ../court/empire { Empire }
import ../court/world { World }
import ../land/sites { great_pass }
import ../land/surveyor
import ../rules/network { Road }
import ../testing/hands { click_on, drag_between }
import ../testing/tabs { open_paused, open_undrawn }

with test_tabs

test "a copy that came by an old road isn't blamed on a new one" {
  var empire = World(1).empire
  empire.build(surveyor.roads_needed(empire.atlas, empire.network, 2) else panic("no room"))

  // The way through the smudged pass was the first route, in orange. It's now the third, in green.
  expect empire.province(2).plan.routes.map(route => route.has(great_pass)) == [false, false, true]

  tab = open_tab("/")
  expect tab.attribute(css(".copy:not(.missing)"), "style") == "border-color: rgb(240, 127, 19);"
  tab.click(css("button.primary"))
  expect tab.attribute(css(".copy:not(.missing)"), "style") == "border-color: rgb(15, 157, 88);"
}

test "a province that's still misled on its three new routes is told why" {
  tab = open_tab("/")
  tab.click(css("button.primary"))
  expect tab.texts(css(".province p")) == [
    "It believes 17 false tiles. That came by its old routes.",
    "Three independent routes, so no single house can mislead it.",
  ]
}

fn empty_places(tab: BrowserTab) -> List<Text> { tab.texts(css(".copy.missing")) }

test "an empty place for a copy says whether there's a route for it" {
  set_time_limit(1200s)
  tab = open_paused(1328, 720)
  expect empty_places(tab) == ["no route", "no route"]
  tab.click("Surveyor's roads: 32 stone")
  expect empty_places(tab) == ["on its way", "on its way"]

  tab.click("Peachgate")
  expect empty_places(tab) == ["no route"]
  expect tab.texts(css(".routes"))
    == ["Only two independent routes. Every way there goes through one of"]
}

test "a province that's cut off keeps its old copy, in gray, until time goes on" {
  set_time_limit(1200s)
  tab = open_paused(1328, 720)
  drag_between(tab, World(1).empire.atlas, "Thunder Pass", "Blue Carp House")
  tab.click("Cinnabar")
  expect tab.attribute(css(".copy:not(.missing)"), "style") == "border-color: rgb(143, 138, 128);"
  expect tab.texts(css(".province p"))
    == ["It believes 17 false tiles. That came by its old routes.", "No road reaches it."]

  tab.click("Play")
  wait(1s)
  expect empty_places(tab) == ["no route", "no route", "no route"]
  expect tab.texts(css(".belief")) == ["It has no edict to fly."]
}

test "a bottleneck's button is disabled while five other houses are faulty" {
  set_time_limit(1200s)
  tab = open_undrawn()
  atlas = World(1).empire.atlas
  tab.click("Goldreed")
  for house in 20..25 {
    expect tab.is_enabled("Thunder Pass") and tab.is_enabled("Old Ox House")
    click_on(tab, atlas.at(house))
  }

  expect tab.is_disabled("Thunder Pass") and tab.is_disabled("Old Ox House")
}

// The nearest bottleneck's buttons, and then any words and buttons for the other houses.
fn listed(tab: BrowserTab) -> List<Text> { tab.texts(css(".bottleneck button, .others p")) }

test "a province's other bottleneck houses are listed after the nearest" {
  set_time_limit(1200s)
  tab = open_undrawn()
  expect listed(tab) == ["Thunder Pass"]

  tab.click("Goldreed")
  expect listed(tab) == [
    "Thunder Pass", "Each of these is a bottleneck too:", "Old Ox House", "Silver Bell House",
    "Red Plum House", "White Kettle House",
  ]

  tab.click("Peachgate")
  expect listed(tab) == [
    "Goose Pass",
    "Needle Pass",
    "Each of these is half of another bottleneck:",
    "White Hare House",
    "Red Moth House",
  ]
}

test "a pass is still listed when a nearer bottleneck is made, even while paused" {
  set_time_limit(1200s)
  (tab, atlas) = (open_undrawn(), World(1).empire.atlas)
  tab.click(each("Play", "Pause"))
  drag_between(tab, atlas, "Thunder Pass", "Little Kettle House")
  drag_between(tab, atlas, "Thunder Pass", "Old Gourd House")
  expect listed(tab) == ["Old Heron House", "This house is a bottleneck too:", "Thunder Pass"]

  tab.click("Oxbow")
  expect listed(tab).is_empty()
}

test "the surveyor's roads empty a province's list, and change its neighbor's" {
  set_time_limit(1200s)
  tab = open_undrawn()
  tab.click("Pause")
  tab.click("Surveyor's roads: 32 stone")
  expect listed(tab).is_empty()

  tab.click("Cinnabar")
  expect listed(tab) == ["Blue Carp House", "This house is a bottleneck too:", "Gray Hare House"]
}

test "tearing up a way round a house lists it, and a province that's cut off lists nothing" {
  set_time_limit(1200s)
  tab = open_undrawn()
  drag_between(tab, World(1).empire.atlas, "Thunder Pass", "Blue Carp House")
  expect listed(tab) == ["Thunder Pass", "This house is a bottleneck too:", "Old Ox House"]

  tab.click("Cinnabar")
  expect tab.texts(css(".routes")) == ["No road reaches it."] and listed(tab).is_empty()
}

test "another house's button spoils it and sends the fox away, and then cleans it" {
  set_time_limit(1200s)
  tab = open_undrawn()
  tab.click("Goldreed")
  tab.click(each("Smudge", "Forge"))
  before = listed(tab)
  tab.click("Old Ox House")
  expect tab.texts(css(".bottleneck [aria-pressed=true]")) == ["Old Ox House"]
  expect tab.texts(css(".faulty")) == ["1 of 5 faulty"]
  expect not tab.is_checked("Let the fox do the smudging") and listed(tab) == before

  tab.click("Old Ox House")
  expect tab.count(css(".bottleneck [aria-pressed=true]")) == 0
  expect tab.texts(css(".faulty")) == ["0 of 5 faulty"]
}

// A road of Goldreed's route that there's a way round.
fn spare_road(empire: Empire) -> Road? {
  empire.atlas.trails_along(empire.province(3).plan.routes[0], 3).first_where(road => {
    var without = copy empire
    without.demolish(road)
    not without.province(3).plan.routes.is_empty()
  })
}

test "however long the list, it covers no control, and the panel scrolls to its end" {
  set_time_limit(1200s)
  tab = open_undrawn()
  var empire = World(1).empire
  tab.click("Goldreed")
  while spare_road(empire) is some(road) {
    empire.demolish(road)
    drag_between(
      tab,
      empire.atlas,
      empire.atlas.places[road.a].name,
      empire.atlas.places[road.b].name,
    )
  }

  names = empire.province(3).plan.routes[0].map(house => empire.atlas.places[house].name)
  expect names.size >= 15 and tab.texts(css(".bottleneck button")) == names

  for (width, height) in [(1328, 720), (390, 800)] {
    tab.resize(width, height)
    controls = tab.bounding_boxes(css("aside button, aside label"))
    expect controls.all(box => controls.count(other => other.overlaps(box)) == 1)
    expect not tab.overflows_horizontally(css("aside"))

    tab.scroll_by(css("aside"), 0.0, 5000.0)
    wait(500ms)
    last = tab.bounding_box("New empire")
    expect last.y + last.height <= F64(height)
  }
}
