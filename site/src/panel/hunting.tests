// These tests play hunts on the page, with loaded lots, and read the panel.
import shading { vec2 }
import test_tabs { BrowserTab, css, open_tab, wait }
import ../court/world { World }
import ../land/terrain { map_size }
import ../lots { Lots, falling_on }
import ../testing/empires { spot_of }
import ../testing/hands { click_on, drag_between, finger }
import ../testing/places { middle_of, on_canvas }
import ../testing/readings { tally_in }
import ../testing/tabs { open_undrawn, pass_time }

with test_tabs

const start = "Hunt a hidden scribe"
const advice = "These routes can't tell them apart. Try building a road, or tearing one up."

// The count of suspects, and then any buttons for them and any advice.
fn suspects_in(tab: BrowserTab) -> List<Text> {
  tab.texts(css(".count, .suspects button, .advice"))
}

fn results_in(tab: BrowserTab) -> List<Text> { tab.texts(css(".score, .outcome")) }

test "a hunt's controls take the place of mischief's, until the player gives up"
    with Lots = falling_on("Needle Pass") {
  tab = open_tab("/")
  old_controls = ["Smudge", "Forge", "Let the fox do the smudging", "1 of 5 faulty", start]
  expect old_controls.all(label => tab.is_visible(label)) and results_in(tab).is_empty()
  tab.click("Pause")
  tab.click(start)
  expect not old_controls.any(label => tab.is_visible(label)) and tab.count(css(".faulty")) == 0
  expect suspects_in(tab) == ["43 suspects"] and results_in(tab).is_empty()
  expect tally_in(tab) == "7 of 10 fly a true edict"

  tab.click("Give up")
  expect results_in(tab) == ["Caught 0 of 1", "He escaped. The scribe was in Needle Pass."]
  expect tab.is_visible("0 of 5 faulty") and not tab.is_checked("Let the fox do the smudging")

  tab.click("Let the fox do the smudging")
  expect results_in(tab) == ["Caught 0 of 1"]
  tab.reload()
  expect results_in(tab).is_empty()
}

test "a new empire asks before it ends a hunt, and counts as an escape" {
  tab = open_tab("/")
  has_built = each(false, true)
  if has_built { tab.click("Surveyor's roads: 32 stone") }
  tab.click(start)
  before = suspects_in(tab)
  tab.click("New empire")
  expect tab.has_text(css("dialog"), "The scribe will escape")
  expect tab.has_text(css("dialog"), "will be lost") == has_built
  tab.click("Keep this one")
  expect suspects_in(tab) == before and results_in(tab).is_empty()

  tab.click("New empire")
  tab.click("Found a new one")
  expect suspects_in(tab).is_empty() and results_in(tab) == ["Caught 0 of 1"]
  expect tab.is_checked("Let the fox do the smudging")

  // With no hunt on, another costs nothing.
  tab.click("New empire")
  expect tab.count(css("dialog")) == 0 and results_in(tab) == ["Caught 0 of 1"]
}

test "a hunt needs a route" {
  set_time_limit(1200s)
  (tab, empire) = (open_undrawn(), World(1).empire)
  gates = empire.network.roads.filter(road => road.a == 0)
  expect gates.size == 5
  for road in gates {
    expect tab.is_enabled(start)
    drag_between(tab, empire.atlas, "the capital", empire.atlas.places[road.b].name)
  }

  expect tab.is_disabled(start)
  drag_between(tab, empire.atlas, "the capital", "Old Hare House")
  tab.click(start)
  expect tab.is_visible("Give up")
}

test "two suspects that ride together are listed, and a new road tells them apart"
    with Lots = falling_on("Black Drum House") {
  set_time_limit(1200s)
  tab = open_undrawn()
  tab.click(start)
  pass_time(tab, 1m)
  expect suspects_in(tab) == ["2 suspects", "Black Drum House", "Green Drum House", advice]
  expect tally_in(tab) == "10 of 10 fly a true edict"
  for name in ["Bellwater", "Oxbow"] {
    tab.click(name)
    expect tab.has_text(css(".belief"), "It flies the exact edict, in spite of 1 bad copy.")
  }

  drag_between(tab, World(1).empire.atlas, "Green Drum House", "Green Kettle House")
  expect tab.texts(css(".stone")) == ["99 in store"]
  expect suspects_in(tab) == ["2 suspects", "Black Drum House", "Green Drum House"]

  pass_time(tab, 1m)
  expect suspects_in(tab) == ["1 suspect", "Black Drum House"]
  expect tab.count(css(".copy:not(.missing)")) == 3 and not tab.has_text(css(".belief"), "bad")
}

test "an all-purple edict that's sent during a hunt doesn't save him"
    with Lots = falling_on("Gray Hare House") {
  set_time_limit(1200s)
  tab = open_undrawn()
  for step in ["Pause", start, "Lay your own edict", "ink", "Fill", "Send", "Play"] {
    tab.click(step)
  }

  pass_time(tab, 1m)
  expect suspects_in(tab) == ["2 suspects", "Blue Carp House", "Gray Hare House", advice]
  expect tally_in(tab) == "9 of 10 fly a true edict"

  tab.click(css(".suspects button", text: "Gray Hare House"))
  tab.click("Accuse")
  expect results_in(tab) == ["Caught 1 of 1", "Caught! The scribe was in Gray Hare House."]
}

test "fair lots hide him in each of the 23 houses, sooner or later" {
  (tab, empire) = (open_tab("/"), World(1).empire)
  var seen = Set<Text>()
  for _ in 0..200 {
    tab.click(start)
    tab.click("Give up")
    seen.add(tab.texts(css(".outcome"))[0])
  }

  places = suspects.hiding_places(empire.routes())
  expect seen.size == 23 and tab.texts(css(".score")) == ["Caught 0 of 200"]
  expect places.all(
    house => seen.has(wording.about_outcome(false, empire.atlas.places[house].name))
  )
}

fn click_house(tab: BrowserTab, name: Str) {
  atlas = World(1).empire.atlas
  click_on(tab, spot_of(atlas, name))
}

test "a click on the last suspect catches him, if the player is sure"
    with Lots = falling_on("Green Drum House") {
  set_time_limit(1200s)
  tab = open_undrawn()
  tab.click(start)
  pass_time(tab, 1m)
  drag_between(tab, World(1).empire.atlas, "Green Drum House", "Green Kettle House")
  pass_time(tab, 1m)
  before = tab.texts(css("aside"))
  expect suspects_in(tab) == ["1 suspect", "Green Drum House"]
  click_house(tab, "Black Drum House")
  expect tab.count(css("dialog")) == 0 and tab.texts(css(".province h2")) == ["Longmillet"]

  click_house(tab, "Green Drum House")
  expect tab.is_visible("Accuse Green Drum House?")
  tab.click("Keep hunting")
  expect tab.texts(css("aside")) == before and tab.count(css("dialog")) == 0

  click_house(tab, "Green Drum House")
  tab.click("Accuse")
  expect results_in(tab) == ["Caught 1 of 1", "Caught! The scribe was in Green Drum House."]
  expect tab.is_visible("0 of 5 faulty")

  click_house(tab, "Black Drum House")
  expect tab.is_visible("1 of 5 faulty") and results_in(tab) == ["Caught 1 of 1"]
}

test "either button for the wrong suspect lets him escape, and a cleared house's is disabled"
    with Lots = falling_on("Gray Hare House") {
  set_time_limit(1200s)
  tab = open_undrawn()
  tab.click(start)
  expect tab.is_enabled("Thunder Pass")
  pass_time(tab, 1m)
  expect suspects_in(tab) == ["2 suspects", "Blue Carp House", "Gray Hare House", advice]
  expect tally_in(tab) == "9 of 10 fly a true edict"

  tab.click("Cinnabar")
  expect tab.count(css(".belief.misled")) == 1 and tab.is_disabled("Thunder Pass")
  expect tab.is_enabled(css(".bottleneck button", text: "Gray Hare House"))
  expect tab.count(css(".bottleneck [aria-pressed=true]")) == 0
  tab.click(css(each(".suspects button", ".bottleneck button"), text: "Blue Carp House"))
  tab.click("Accuse")
  expect results_in(tab) == ["Caught 0 of 1", "He escaped. The scribe was in Gray Hare House."]

  tab.click(start)
  expect results_in(tab) == ["Caught 0 of 1"]
  tab.click("New empire")
  tab.click("Found a new one")
  expect suspects_in(tab).is_empty() and results_in(tab) == ["Caught 0 of 2"]
}

test "a house that's cleared while the player is asked isn't accused"
    with Lots = falling_on("Gray Hare House") {
  set_time_limit(1200s)
  tab = open_undrawn()
  tab.click(start)
  tab.click("Thunder Pass")
  pass_time(tab, 30s)
  tab.click("Accuse")
  expect tab.is_visible("Thunder Pass has just been cleared, so the hunt goes on.")
  expect tab.is_visible("2 suspects") and results_in(tab).is_empty()
}

test "a tap on a suspect doesn't also press a button that the question puts under the finger" {
  set_time_limit(1200s)
  (tab, empire) = (open_undrawn(has_touch_screen: true), World(1).empire)
  tab.tap("Pause")
  tab.tap(start)
  tab.tap("Thunder Pass")
  button = middle_of(tab.bounding_box(each("Accuse", "Keep hunting")))
  tab.tap("Keep hunting")

  // The map is zoomed in as far as it goes, and dragged until a house is where that button will be.
  house = empire.atlas.places[
    empire.atlas.site_near(map_size / 2 + vec2(0, 70), 9) else panic("no house")
  ]
  for _ in 0..6 { tab.scroll_by(css("canvas"), 0.0, -400.0) }
  zoomed = on_canvas(tab, map_size / 2 + (house.at - map_size / 2) * 4)
  finger.drag(tab, zoomed - vec2(0, 150), button - vec2(0, 150))
  wait(1s)

  finger.press(tab, button, on: "canvas")
  wait(1s)
  expect tab.is_visible("Accuse {house.name}?")
}

test "eight suspects are listed, in alphabetical order, and nine aren't" {
  atlas = World(1).empire.atlas
  nine = List.filled_by(9, index => Site(index + 20))
  names = nine[..8].map(house => atlas.places[house].name)
  expect listed(atlas, nine).is_empty() and names != names.sorted()
  expect listed(atlas, nine[..8]).map(house => atlas.places[house].name) == names.sorted()
}

test "the end of a hunt is brought into view, on a zoomed map and in a phone's panel"
    with Lots = falling_on("Gray Hare House") {
  set_time_limit(1200s)
  tab = open_undrawn()
  tab.resize(390, 800)
  tab.click("Hunt a hidden scribe")
  tab.scroll_by(css("aside"), 0.0, -5000.0)
  for _ in 0..3 { tab.press("+") }
  wait(500ms)

  // His house is beside Cinnabar's name. The keyboard accuses one that's far from it.
  map = tab.bounding_box(css("canvas"))
  expect not tab.bounding_box("Cinnabar").overlaps(map)
  tab.press_in(css(".cursor"), "right")
  tab.press("enter")
  tab.press_in("Accuse", "enter")
  wait(500ms)
  expect tab.bounding_box("Map cursor, on Gray Hare House").overlaps(map)
  words = tab.bounding_box(css(".outcome"))
  expect words.y >= map.height and words.y + words.height <= 801.0
}
