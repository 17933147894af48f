// These tests read the hint on the page, and look at where it lies.
import random
import shading { Vec2, vec2 }
import test_tabs { BoundingBox, BrowserTab, css, wait }
import ../court/world { World }
import ../land/course { Course }
import ../land/sites { great_pass }
import ../land/surveyor
import ../land/terrain { map_size }
import ../rules/network { Site }
import ../testing/empires { site_named, spot_of }
import ../testing/hands { click_on, drag_between, mouse, point_to, sketch_road }
import ../testing/places { lens_of, on_canvas }
import ../testing/readings { hint_in, standing }
import ../testing/tabs { open_paused }

with test_tabs

// ## What it says of a road that can't be built

test "a drag that can't be a road says why, and letting go changes nothing" {
  set_time_limit(1200s)
  (tab, atlas) = (open_paused(1328, 720), World(1).empire.atlas)
  open_sea = vec2(1150, 960)
  for (from, to, hint) in [
    ("the capital", spot_of(atlas, "Cinnabar"), "That's too far for one horse."),
    ("Bellwater", spot_of(atlas, "Oxbow"), "A road needs a relay house at one end."),
    ("Thunder Pass", spot_of(atlas, "Black Drum House"), "Something stands in the way."),
    ("Thunder Pass", open_sea, "Drag to the end of a dotted line to build a road."),
  ] {
    sketch_road(tab, spot_of(atlas, from), to)
    expect hint_in(tab) == hint
    mouse.lift(tab)
    expect standing(tab) == ["Longmillet", "0 of 5 faulty", "105 in store"]
  }
}

test "a road that needs more stone than the store has says so, and isn't built" {
  set_time_limit(1200s)
  (tab, atlas) = (open_paused(1328, 720), World(1).empire.atlas)
  for name in [
    "Longmillet", "Cinnabar", "Goldreed", "Peachgate", "Ninesprings", "Tealeaf", "Eastwind",
  ] {
    tab.click(name)
    if tab.is_enabled(css("button.primary")) { tab.click(css("button.primary")) }
  }

  expect tab.is_visible("12 in store")
  sketch_road(tab, spot_of(atlas, "Old Ox House"), spot_of(atlas, "Old Gourd House"))
  expect hint_in(tab) == "This road needs 16 stone. Tear up one that no rider uses."
  mouse.lift(tab)
  expect tab.is_visible("12 in store")
}

// ## Which site it's about, as the mouse and the keyboard take turns

test "when the wheel moves the map under a still mouse, a click smudges the house in the hint" {
  set_time_limit(1200s)
  (tab, atlas) = (open_paused(1328, 720), World(1).empire.atlas)
  for _ in 0..2 { tab.press("+") }
  mouse.move_to(
    tab,
    lens_of(tab, atlas).to_canvas(spot_of(atlas, "Black Drum House")),
    on: "canvas",
  )
  expect hint_in(tab).starts_with("Black Drum House")
  for _ in 0..6 { tab.scroll_by(css("canvas"), 0.0, 400.0) }
  wait(2s)
  expect (lens_of(tab, atlas).zoom - 1).abs() < 0.01

  // It's the house that's there now.
  named = atlas.places.first_where(place => hint_in(tab).starts_with(place.name))
    else panic("the hint names no house")
  tab.pointer_down()
  tab.pointer_up()
  point_to(tab, named.at)
  expect hint_in(tab).starts_with(named.name) and hint_in(tab).ends_with("Click to clean it.")
}

test "the hint goes from the keyboard's cursor to the mouse, and back" {
  set_time_limit(1200s)
  (tab, atlas) = (open_paused(1328, 720), World(1).empire.atlas)
  tab.press_in("Cinnabar", "shift+tab")
  tab.press("right")
  expect hint_in(tab).starts_with("Gray Drum House")
  point_to(tab, atlas.at(great_pass))
  expect hint_in(tab).starts_with("Thunder Pass")
  tab.press("left")
  expect hint_in(tab).starts_with("The capital")
}

type Move = point | wheel | zoom_key | arrow | tab_to_map | resize

fn site_in_hint(tab: BrowserTab, world: World) -> Site? {
  (hint, places) = (hint_in(tab), world.empire.atlas.places)
  if hint == hints.about_empire(world.empire) { return none }
  List
      .filled_by(places.size, site => Site(site))
      .first_where(site => hints.about_site(world, site, :smudge) == hint)
    else panic("the hint is untrue: {hint}")
}

test "after any moves, the hint is about the site at the mouse or the cursor, whichever was used last" {
  set_time_limit(1200s)
  tab = open_paused(1328, 720)
  var world = World(1), rng = random.new(each(1, 2)), aimed = vec2(300, 300), follows_cursor = false
  world.send_fox_away()
  atlas = copy world.empire.atlas
  mouse.move_to(tab, aimed, on: "main")
  for _ in 0..60 {
    has_focus = tab.is_focused(css(".cursor"))
    match rng.choice(Move.all) else panic("no move") {
      :point => {
        // It stays within the smallest map that the window will have.
        lens = lens_of(tab, atlas)
        spots = atlas.places.map(place => lens.to_canvas(place.middle()))
        aimed = rng.choice(spots.filter(at => 0 < at.x < 800 and 0 < at.y < 550 and at != aimed))
          else panic("no site shows")
        mouse.move_to(tab, aimed, on: "main")
        follows_cursor = false
      }
      :wheel => {
        mouse.move_to(tab, aimed, on: "main")  // Otherwise the step would move the mouse.
        tab.scroll_by(css("main"), 0.0, if rng.below(2) == 0 { -200.0 } else { 300.0 })
        follows_cursor = false
      }
      :zoom_key => {
        tab.press(["+", "-", "0"][rng.below(3)])
        follows_cursor = has_focus
      }
      :arrow => {
        tab.press(["left", "right", "up", "down"][rng.below(4)])
        follows_cursor = has_focus
      }
      :tab_to_map => {
        tab.press_in("Cinnabar", "shift+tab")
        follows_cursor = true
      }
      :resize => tab.resize(1200 + rng.below(200), 650 + rng.below(100))
    }

    wait(500ms)
    named = site_in_hint(tab, world)
    if follows_cursor {
      site = named else panic("the hint isn't about the cursor")
      expect tab.name_of(css(":focus")) == "Map cursor, on {atlas.places[site].name}"
    } else {
      lens = lens_of(tab, atlas)
      for site, place in atlas.places {
        pixels = (lens.to_canvas(place.middle()) - aimed).length()
        if pixels < 5 { expect named == site }
        if pixels > place.radius() * lens.scale() + 10 { expect named != site }
      }
    }

    // Now and then the hint is taken at its word, to smudge a house and to clean it.
    if named is some(house) and world.empire.network.is_house(house) and rng.below(3) == 0 {
      for faulty in [1, 0] {
        if follows_cursor {
          tab.press("enter")
        } else {
          tab.pointer_down()
          tab.pointer_up()
        }

        world.toggle_mischief(house, :smudge)
        expect tab.is_visible("{faulty} of 5 faulty") and site_in_hint(tab, world) == house
      }
    }
  }
}

test "the cursor doesn't take the hint when it gets the focus back from a click on a question" {
  set_time_limit(1200s)
  tab = open_paused(1328, 720)
  tab.click("Hunt a hidden scribe")
  tab.press_in("Cinnabar", "shift+tab")
  for key in ["right", "enter", "enter"] { tab.press(key) }
  expect tab.is_focused(css(".cursor")) and hint_in(tab).starts_with("Gray Drum House")

  tab.press("enter")
  tab.click("Keep hunting")
  expect tab.is_focused(css(".cursor")) and not hint_in(tab).starts_with("Gray Drum House")
}

test "a drag's hint and its road go by where the mouse is now, even if the cursor is dragging too" {
  set_time_limit(1200s)
  (tab, atlas) = (open_paused(1328, 720), World(1).empire.atlas)
  tab.press_in("Cinnabar", "shift+tab")
  for key in ["r", "right"] { tab.press(key) }
  expect hint_in(tab).starts_with("Let go to tear up")
  point_to(tab, atlas.at(great_pass))
  expect hint_in(tab).starts_with("Thunder Pass")

  // The zoom leaves the mouse over open land.
  sketch_road(tab, atlas.at(great_pass), spot_of(atlas, "Old Ox House"))
  expect hint_in(tab).starts_with("Let go to tear up")
  for _ in 0..2 { tab.press("+") }
  expect not hint_in(tab).starts_with("Let go")
  mouse.lift(tab)
  expect tab.is_visible("105 in store")
}

// ## It leaves the whole map in view, in windows of many shapes

// The part of the window that shows this rectangle of the map.
fn box_of(tab: BrowserTab, top_left: Vec2, bottom_right: Vec2) -> BoundingBox {
  (from, to) = (on_canvas(tab, top_left), on_canvas(tab, bottom_right))
  BoundingBox { x: from.x, y: from.y, width: to.x - from.x, height: to.y - from.y }
}

fn is_inside(inner: BoundingBox, outer: BoundingBox) -> Bool {
  outer.x <= inner.x
    and outer.y <= inner.y
    and inner.x + inner.width <= outer.x + outer.width
    and inner.y + inner.height <= outer.y + outer.height
}

fn is_in_plain_view(tab: BrowserTab, box: BoundingBox) -> Bool {
  is_inside(box, tab.bounding_box(css("canvas")))
    and not tab.bounding_box(css(".hint")).overlaps(box)
}

test "in a low window, the hint leaves every diamond and all of Goldreed's routes in view" {
  set_time_limit(1200s)
  tab = open_paused(844, 390)
  var empire = World(1).empire
  atlas = copy empire.atlas
  for name in ["Tealeaf", "Goldreed"] {
    tab.click(name)
    tab.click(css("button.primary"))
    empire.build(surveyor.roads_needed(atlas, empire.network, site_named(atlas, name)) else [])
  }

  tab.click("Hunt a hidden scribe")
  wait(1s)
  diamonds = tab.bounding_boxes(css(".suspect"))
  expect diamonds.size == 50 and diamonds.all(box => is_in_plain_view(tab, box))
  expect is_inside(tab.bounding_box(css(".hint")), tab.bounding_box(css("main")))

  plan = empire.province(site_named(atlas, "Goldreed")).plan
  expect plan.routes.size == 3
  for road in atlas.trails_ridden(plan) {
    for quarter in 0..=4 {
      at = Course.between(atlas, road.a, road.b).point(F32(quarter) / 4)
      expect is_in_plain_view(tab, box_of(tab, at - 6, at + 6))
    }
  }
}

test "the houses at the map's foot are in view, whichever site the hint is about" {
  set_time_limit(1200s)
  (width, height) = each((1366, 650), (1328, 720))
  (tab, atlas) = (open_paused(width, height), World(1).empire.atlas)
  lowest = ["Black Ox House", "Black Carp House"]
    .map(name => atlas.places[site_named(atlas, name)].middle())
    .map(middle => box_of(tab, middle - 18, middle + 18))
  for place in atlas.places {
    point_to(tab, place.at)
    expect lowest.all(box => is_in_plain_view(tab, box))
  }
}

// The words about the map lie in the window, clear of the whole map and of the panel.
fn has_clear_words(tab: BrowserTab) -> Bool {
  (whole_map, panel) = (box_of(tab, Vec2.zero(), map_size), tab.bounding_box(css("aside")))
  tab.bounding_boxes(css(".hint, .keys")).all(
    words => is_inside(words, tab.bounding_box(css("main")))
      and not words.overlaps(whole_map)
      and not words.overlaps(panel)
  )
}

test "in any window, neither the longest hint nor the shortest covers the map, or moves it" {
  set_time_limit(1200s)
  (tab, empire) = (open_paused(1328, 720), World(1).empire)

  // One house is left with every province at its mercy, and five others are faulty.
  for road in empire.network.roads {
    gate = empire.atlas.places[road.b].name
    if road.a == 0 and gate != "Gray Drum House" {
      drag_between(tab, empire.atlas, "the capital", gate)
    }
  }

  for house in 20..25 { click_on(tab, empire.atlas.at(house)) }
  for (width, height) in [
    (1920, 1080), (1328, 720), (1366, 650), (1024, 500), (844, 390), (761, 360), (760, 900),
    (667, 375), (390, 800), (360, 640), (320, 568),
  ] {
    tab.resize(width, height)
    tab.click("Pause")
    wait(1s)
    still = tab.bounding_boxes(css("canvas, .label"))
    expect has_clear_words(tab)

    tab.press_in("Cinnabar", "shift+tab")
    for (key, ending) in [("right", "another house first."), ("left", "every edict begins.")] {
      tab.press(key)
      wait(500ms)
      expect hint_in(tab).ends_with(ending) and tab.is_visible(css(".keys"))
      expect tab.has_text(css(".hint"), "Quince and Eastwind at its mercy") == (key == "right")
      expect has_clear_words(tab) and tab.bounding_boxes(css("canvas, .label")) == still
    }
  }
}
