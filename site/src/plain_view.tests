// These tests check that the hint leaves the whole map in view, in windows of many shapes.
import shading { Vec2 }
import test_tabs { BoundingBox, BrowserTab, css, wait }
import ./court/world { World }
import ./land/course { Course }
import ./land/surveyor
import ./land/terrain { map_size }
import ./testing/empires { site_named }
import ./testing/hands { click_on, drag_between, point_to }
import ./testing/places { on_canvas }
import ./testing/readings { hint_in }
import ./testing/tabs { open_paused }

with test_tabs

// The part of the window that shows this rectangle of the map.
fn box_of(tab: BrowserTab, top_left: Vec2, bottom_right: Vec2) -> BoundingBox {
  (from, to) = (on_canvas(tab, top_left), on_canvas(tab, bottom_right))
  BoundingBox { x: from.x, y: from.y, width: to.x - from.x, height: to.y - from.y }
}

fn is_inside(inner: BoundingBox, outer: BoundingBox) -> Bool {
  outer.x <= inner.x
    and outer.y <= inner.y
    and inner.x + inner.width <= outer.x + outer.width
    and inner.y + inner.height <= outer.y + outer.height
}

fn is_in_plain_view(tab: BrowserTab, box: BoundingBox) -> Bool {
  is_inside(box, tab.bounding_box(css("canvas")))
    and not tab.bounding_box(css(".hint")).overlaps(box)
}

test "in a low window, the hint leaves every diamond and all of Goldreed's routes in view" {
  set_time_limit(1200s)
  tab = open_paused(844, 390)
  var empire = World(1).empire
  atlas = copy empire.atlas
  for name in ["Tealeaf", "Goldreed"] {
    tab.click(name)
    tab.click(css("button.primary"))
    empire.build(surveyor.roads_needed(atlas, empire.network, site_named(atlas, name)) else [])
  }

  tab.click("Hunt a hidden scribe")
  wait(1s)
  diamonds = tab.bounding_boxes(css(".suspect"))
  expect diamonds.size == 50 and diamonds.all(box => is_in_plain_view(tab, box))
  expect is_inside(tab.bounding_box(css(".hint")), tab.bounding_box(css("main")))

  plan = empire.province(site_named(atlas, "Goldreed")).plan
  expect plan.routes.size == 3
  for road in plan.routes.flat_map(route => atlas.trails_along(route, plan.seat)) {
    for quarter in 0..=4 {
      at = Course.between(atlas, road.a, road.b).point(F32(quarter) / 4)
      expect is_in_plain_view(tab, box_of(tab, at - 6, at + 6))
    }
  }
}

test "the houses at the map's foot are in view, whichever site the hint is about" {
  set_time_limit(1200s)
  (width, height) = each((1366, 650), (1328, 720))
  (tab, atlas) = (open_paused(width, height), World(1).empire.atlas)
  lowest = ["Black Ox House", "Black Carp House"]
    .map(name => atlas.places[site_named(atlas, name)].middle())
    .map(middle => box_of(tab, middle - 18, middle + 18))
  for place in atlas.places {
    point_to(tab, place.at)
    expect lowest.all(box => is_in_plain_view(tab, box))
  }
}

// The words about the map lie in the window, clear of the whole map and of the panel.
fn has_clear_words(tab: BrowserTab) -> Bool {
  (whole_map, panel) = (box_of(tab, Vec2.zero(), map_size), tab.bounding_box(css("aside")))
  tab.bounding_boxes(css(".hint, .keys")).all(
    words => is_inside(words, tab.bounding_box(css("main")))
      and not words.overlaps(whole_map)
      and not words.overlaps(panel)
  )
}

test "in any window, neither the longest hint nor the shortest covers the map, or moves it" {
  set_time_limit(1200s)
  (tab, empire) = (open_paused(1328, 720), World(1).empire)

  // One house is left with every province at its mercy, and five others are faulty.
  for road in empire.network.roads {
    gate = empire.atlas.places[road.b].name
    if road.a == 0 and gate != "Gray Drum House" {
      drag_between(tab, empire.atlas, "the capital", gate)
    }
  }

  for house in 20..25 { click_on(tab, empire.atlas.at(house)) }
  for (width, height) in [
    (1920, 1080), (1328, 720), (1366, 650), (1024, 500), (844, 390), (761, 360), (760, 900),
    (667, 375), (390, 800), (360, 640), (320, 568),
  ] {
    tab.resize(width, height)
    tab.click("Pause")
    wait(1s)
    still = tab.bounding_boxes(css("canvas, .label"))
    expect has_clear_words(tab)

    tab.press_in("Cinnabar", "shift+tab")
    for (key, ending) in [("right", "another house first."), ("left", "every edict begins.")] {
      tab.press(key)
      wait(500ms)
      expect hint_in(tab).ends_with(ending) and tab.is_visible(css(".keys"))
      expect tab.has_text(css(".hint"), "Quince and Eastwind at its mercy") == (key == "right")
      expect has_clear_words(tab) and tab.bounding_boxes(css("canvas, .label")) == still
    }
  }
}
