// These tests mix the mouse with the keyboard, and check which site the hint is about.
import random
import shading { vec2 }
import test_tabs { BrowserTab, css, wait }
import ./court/world { World }
import ./land/sites { great_pass }
import ./panel/hints
import ./rules/network { Site }
import ./testing/empires { spot_of }
import ./testing/hands { mouse, point_to, sketch_road }
import ./testing/places { lens_of }
import ./testing/readings { hint_in }
import ./testing/tabs { open_paused }

with test_tabs

test "when the wheel moves the map under a still mouse, a click smudges the house in the hint" {
  set_time_limit(1200s)
  (tab, atlas) = (open_paused(1328, 720), World(1).empire.atlas)
  for _ in 0..2 { tab.press("+") }
  mouse.move_to(
    tab,
    lens_of(tab, atlas).to_canvas(spot_of(atlas, "Black Drum House")),
    on: "canvas",
  )
  expect hint_in(tab).starts_with("Black Drum House")
  for _ in 0..6 { tab.scroll_by(css("canvas"), 0.0, 400.0) }
  wait(2s)
  expect (lens_of(tab, atlas).zoom - 1).abs() < 0.01

  // It's the house that's there now.
  named = atlas.places.first_where(place => hint_in(tab).starts_with(place.name))
    else panic("the hint names no house")
  tab.pointer_down()
  tab.pointer_up()
  point_to(tab, named.at)
  expect hint_in(tab).starts_with(named.name) and hint_in(tab).ends_with("Click to clean it.")
}

test "the hint goes from the keyboard's cursor to the mouse, and back" {
  set_time_limit(1200s)
  (tab, atlas) = (open_paused(1328, 720), World(1).empire.atlas)
  tab.press_in("Cinnabar", "shift+tab")
  tab.press("right")
  expect hint_in(tab).starts_with("Gray Drum House")
  point_to(tab, atlas.at(great_pass))
  expect hint_in(tab).starts_with("Thunder Pass")
  tab.press("left")
  expect hint_in(tab).starts_with("The capital")
}

type Move = point | wheel | zoom_key | arrow | tab_to_map | resize

fn site_in_hint(tab: BrowserTab, world: World) -> Site? {
  (hint, places) = (hint_in(tab), world.empire.atlas.places)
  if hint == hints.about_empire(world.empire) { return none }
  List
      .filled_by(places.size, site => Site(site))
      .first_where(site => hints.about_site(world, site, :smudge) == hint)
    else panic("the hint is untrue: {hint}")
}

test "after any moves, the hint is about the site at the mouse or the cursor, whichever was used last" {
  set_time_limit(1200s)
  tab = open_paused(1328, 720)
  var world = World(1), rng = random.new(each(1, 2)), aimed = vec2(300, 300), follows_cursor = false
  world.send_fox_away()
  atlas = copy world.empire.atlas
  mouse.move_to(tab, aimed, on: "main")
  for _ in 0..60 {
    has_focus = tab.is_focused(css(".cursor"))
    match rng.choice(Move.all) else panic("no move") {
      :point => {
        // It stays within the smallest map that the window will have.
        lens = lens_of(tab, atlas)
        spots = atlas.places.map(place => lens.to_canvas(place.middle()))
        aimed = rng.choice(spots.filter(at => 0 < at.x < 800 and 0 < at.y < 550 and at != aimed))
          else panic("no site shows")
        mouse.move_to(tab, aimed, on: "main")
        follows_cursor = false
      }
      :wheel => {
        mouse.move_to(tab, aimed, on: "main")  // Otherwise the step would move the mouse.
        tab.scroll_by(css("main"), 0.0, if rng.below(2) == 0 { -200.0 } else { 300.0 })
        follows_cursor = false
      }
      :zoom_key => {
        tab.press(["+", "-", "0"][rng.below(3)])
        follows_cursor = has_focus
      }
      :arrow => {
        tab.press(["left", "right", "up", "down"][rng.below(4)])
        follows_cursor = has_focus
      }
      :tab_to_map => {
        tab.press_in("Cinnabar", "shift+tab")
        follows_cursor = true
      }
      :resize => tab.resize(1200 + rng.below(200), 650 + rng.below(100))
    }

    wait(500ms)
    named = site_in_hint(tab, world)
    if follows_cursor {
      site = named else panic("the hint isn't about the cursor")
      expect tab.name_of(css(":focus")) == "Map cursor, on {atlas.places[site].name}"
    } else {
      lens = lens_of(tab, atlas)
      for site, place in atlas.places {
        pixels = (lens.to_canvas(place.middle()) - aimed).length()
        if pixels < 5 { expect named == site }
        if pixels > place.radius() * lens.scale() + 10 { expect named != site }
      }
    }

    // Now and then the hint is taken at its word, to smudge a house and to clean it.
    if named is some(house) and world.empire.network.is_house(house) and rng.below(3) == 0 {
      for faulty in [1, 0] {
        if follows_cursor {
          tab.press("enter")
        } else {
          tab.pointer_down()
          tab.pointer_up()
        }

        world.toggle_mischief(house, :smudge)
        expect tab.is_visible("{faulty} of 5 faulty") and site_in_hint(tab, world) == house
      }
    }
  }
}

test "the cursor doesn't take the hint when it gets the focus back from a click on a question" {
  set_time_limit(1200s)
  tab = open_paused(1328, 720)
  tab.click("Hunt a hidden scribe")
  tab.press_in("Cinnabar", "shift+tab")
  for key in ["right", "enter", "enter"] { tab.press(key) }
  expect tab.is_focused(css(".cursor")) and hint_in(tab).starts_with("Gray Drum House")

  tab.press("enter")
  tab.click("Keep hunting")
  expect tab.is_focused(css(".cursor")) and not hint_in(tab).starts_with("Gray Drum House")
}

test "a drag's hint and its road go by where the mouse is now, even if the cursor is dragging too" {
  set_time_limit(1200s)
  (tab, atlas) = (open_paused(1328, 720), World(1).empire.atlas)
  tab.press_in("Cinnabar", "shift+tab")
  for key in ["r", "right"] { tab.press(key) }
  expect hint_in(tab).starts_with("Let go to tear up")
  point_to(tab, atlas.at(great_pass))
  expect hint_in(tab).starts_with("Thunder Pass")

  // The zoom leaves the mouse over open land.
  sketch_road(tab, atlas.at(great_pass), spot_of(atlas, "Old Ox House"))
  expect hint_in(tab).starts_with("Let go to tear up")
  for _ in 0..2 { tab.press("+") }
  expect not hint_in(tab).starts_with("Let go")
  tab.pointer_up()
  expect tab.is_visible("105 in store")
}
