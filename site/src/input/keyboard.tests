// These tests play the page with the keyboard alone.
import random
import test_tabs { BrowserTab, css }
import ../court/works
import ../court/world { World }
import ../hint/hints
import ../land/atlas { Atlas }
import ../land/sites { great_pass }
import ../lots { Lots, falling_on }
import ../testing/empires { site_named }
import ../testing/readings { hint_in, standing, standing_of }
import ../testing/tabs { open_paused, open_undrawn }

with test_tabs

// Presses whichever arrow points most nearly at the site, until the cursor is on it.
fn walk_to(tab: BrowserTab, atlas: Atlas, goal: Site) {
  for _ in 0..atlas.places.size {
    label = tab.name_of(css(":focus"))
    here = atlas.places.find_where(place => label == "Map cursor, on {place.name}")
      else panic("the focus is on {label}")
    if here == goal { return }
    way = atlas.at(goal) - atlas.at(here)
    tab.press(match (way.x.abs() >= way.y.abs(), way.x > 0, way.y > 0) {
      (true, true, _) => "right"
      (true, false, _) => "left"
      (false, _, true) => "down"
      (false, _, false) => "up"
    })
  }

  panic("the arrows go round in circles")
}

test "the keyboard can clean a house that's no bottleneck, and tear up a road" {
  set_time_limit(1200s)
  tab = open_undrawn()
  empire = World(1).empire
  tab.press_in(css("button.primary"), "enter")
  expect standing(tab) == ["Longmillet", "1 of 5 faulty", "73 in store"]
    and not tab.is_visible("Thunder Pass")

  tab.press_in(empire.atlas.places[1].name, "shift+tab")
  walk_to(tab, empire.atlas, great_pass)
  tab.press("enter")
  expect standing(tab) == ["Longmillet", "0 of 5 faulty", "73 in store"]

  road = empire.network.roads.first_where(one => one.a == great_pass) else panic("no road")
  tab.press("r")
  walk_to(tab, empire.atlas, road.b)
  tab.press("enter")
  expect standing(tab) == ["Longmillet", "0 of 5 faulty", "{73 + road.cost} in store"]
}

test "the line about the keys follows a drag, Space clicks, and Ctrl with an arrow moves nothing" {
  set_time_limit(1200s)
  tab = open_paused(1328, 720)
  at_rest = "The arrows move, Enter clicks, and R drags from here."
  tab.press_in("Cinnabar", "shift+tab")
  expect tab.texts(css(".hint, .keys")) == ["The capital, where every edict begins.", at_rest]
  tab.press("ctrl+right")
  expect tab.name_of(css(":focus")) == "Map cursor, on the capital"

  for key in ["right", "space"] { tab.press(key) }
  expect hint_in(tab).starts_with("Gray Drum House")
    and hint_in(tab).ends_with("Click to clean it.")
  tab.press("r")
  expect tab.texts(css(".keys")) == ["The arrows drag, Enter lets go, and Escape gives up."]
  tab.press("escape")
  expect tab.texts(css(".keys")) == [at_rest]
  expect standing(tab) == ["Longmillet", "1 of 5 faulty", "105 in store"]
}

test "+ and 0 zoom the map while a button has the focus" {
  set_time_limit(1200s)
  tab = open_undrawn()
  whole_map = tab.bounding_box("Quince")
  tab.press_in("Pause", "+")
  expect tab.bounding_box("Quince") != whole_map
  tab.press("0")
  expect tab.bounding_box("Quince") == whole_map
}

test "on a zoomed map, the keys do to any site or trail what a click or a drag would" {
  set_time_limit(1200s)
  tab = open_undrawn()
  var world = World(1), rng = random.new(1), chosen: Site = 2
  atlas = copy world.empire.atlas
  tab.press_in("Pause", "enter")
  tab.press_in(atlas.places[1].name, "shift+tab")
  tab.press("+")
  for turn in 0..18 {
    trail = rng.choice(if turn % 2 == 0 { atlas.trails } else { world.empire.network.roads })
      else panic("no trail")
    site = if turn % 6 == 0 { Site(rng.below(great_pass)) } else { trail.a }
    walk_to(tab, atlas, site)
    expect hint_in(tab) == hints.about_site(world, site, :smudge)
    expect tab.bounding_box(css(":focus")).overlaps(tab.bounding_box(css("canvas")))

    if turn % 3 == 0 {
      tab.press("enter")
      if world.empire.network.is_house(site) { world.toggle_mischief(site, :smudge) }
      if world.empire.network.is_seat(site) { chosen = site }
    } else {
      tab.press("r")
      walk_to(tab, atlas, trail.b)
      planned = works.between(world.empire, trail.a, trail.b)
      expect tab.has_text(css(".hint"), "stone")
      if turn % 5 == 0 {
        tab.press("escape")
      } else {
        tab.press("enter")
        planned.carry_out(edit world.empire)
      }
    }

    expect standing(tab) == standing_of(world, chosen)
  }
}

test "a half-dragged road is dropped with the focus, and a new empire's cursor is at its capital" {
  set_time_limit(1200s)
  tab = open_undrawn()
  atlas = World(1).empire.atlas
  hint = hint_in(tab)
  tab.focus(css(".cursor"))
  walk_to(tab, atlas, atlas.places.size - 1)
  for key in ["r", "up", "tab"] { tab.press(key) }
  expect hint_in(tab) == hint

  tab.press_in("New empire", "enter")
  expect tab.name_of(css(".cursor")) == "Map cursor, on the capital"
}

test "Enter accuses a suspect after asking, and does nothing on any other house"
    with Lots = falling_on("Needle Pass") {
  set_time_limit(1200s)
  (tab, atlas) = (open_undrawn(), World(1).empire.atlas)
  tab.press_in("Pause", "enter")
  tab.press_in("Hunt a hidden scribe", "enter")
  expect tab.name_of(css(":focus")) == "The hunt"

  tab.focus(css(".cursor"))
  walk_to(tab, atlas, site_named(atlas, "Black Carp House"))
  expect tab.has_text(css(".hint"), "It's not a suspect.")
  tab.press("enter")
  expect tab.count(css("dialog")) == 0

  // A second Enter declines, and the cursor gets the focus back.
  walk_to(tab, atlas, site_named(atlas, "Needle Pass"))
  for key in ["enter", "enter"] { tab.press(key) }
  expect tab.is_visible("43 suspects") and tab.count(css("dialog")) == 0
  tab.press("enter")
  tab.press_in("Accuse", "enter")
  expect tab.is_visible("Caught 1 of 1") and tab.is_focused(css(".cursor"))
}
