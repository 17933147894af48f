// These tests look in the picture for the routes, the rings, and the arrows that end a hunt.
import math { tau }
import shading { direction }
import test_tabs { BrowserTab, wait }
import ../court/world { World }
import ../land/sites { great_pass }
import ../lots { Lots, falling_on }
import ../testing/empires { spot_of }
import ../testing/hands { click_on, drag_between }
import ../testing/pixels {
  color_at, colors_round, is_gold, is_red, is_slate, ring_round, route_color,
}
import ../testing/tabs { open_undrawn, open_world, pass_time, skip_ahead }
import ./fireworks

with test_tabs

// Whether any of several points along a road has this route's color. A rider may hide some.
fn has_ribbon(tab: BrowserTab, course: Course, route: Size) -> Bool {
  [3, 4, 5, 6, 7].any(tenths => route_color(color_at(tab, course.point(F32(tenths) / 10))) == route)
}

fn red_points_round(tab: BrowserTab, house: Vec2) -> Int { colors_round(tab, house).count(is_red) }

fn has_bold_ring(tab: BrowserTab, house: Vec2) -> Bool { red_points_round(tab, house) == 24 }

// How many of the four arrows are painted round a house.
fn arrows_round(tab: BrowserTab, house: Vec2) -> Int {
  [vec2(1, 1), vec2(1, -1), vec2(-1, 1), vec2(-1, -1)].count(
    corner => is_gold(color_at(tab, house - vec2(0, 5) + corner * 31))
  )
}

// Whether the first of a catch's bursts is painted, as it is after 1.25 seconds.
fn has_fireworks(tab: BrowserTab, house: Vec2) -> Bool {
  burst = fireworks.for_a_catch(house, 1.25)[0]
  rays = List.filled_by(18, ray => burst.center + vec2(0, 4) + direction(F32(ray) * tau / 18) * 49)
  rays.count(at => is_red(color_at(tab, at))) >= 9
}

test "choosing a province colors each of its routes, and rings its bottleneck" {
  set_time_limit(1200s)
  tab = open_world()
  empire = World(1).empire
  atlas = empire.atlas
  expect has_bold_ring(tab, atlas.at(great_pass))

  // The highlands are chosen by their land, and a province with three routes by its name.
  click_on(tab, atlas.at(4) + vec2(-45, 10))
  wait(20ms)
  expect not has_bold_ring(tab, atlas.at(great_pass))
  expect red_points_round(tab, atlas.at(great_pass)) >= 4  // It keeps a dashed ring.
  expect empire.province(4).plan.nearest_bottleneck
      .map(house => has_bold_ring(tab, atlas.at(house)))
    == [true, true]

  tab.click(atlas.places[9].name)
  wait(20ms)
  routes = empire.province(9).plan.routes
  expect routes.size == 3
  for index, houses in routes {
    expect has_ribbon(tab, Course.between(atlas, houses[0], houses[1]), index)
    expect has_ribbon(tab, Course.between(atlas, houses[houses.size - 1], 9), index)
  }
}

test "the three kinds of ring can be told apart, on a wide screen and on a phone" {
  set_time_limit(1200s)
  (width, height, pixel_ratio) = each((1328, 720, 1.0), (390, 800, 1.0), (390, 800, 2.0))
  tab = open_world()
  tab.resize(width, height, pixel_ratio: pixel_ratio)
  tab.click("Goldreed")
  wait(50ms)
  expect ring_round(tab, "Thunder Pass") == :bold and ring_round(tab, "Old Heron House") is none
  for name in ["Old Ox House", "Silver Bell House", "Red Plum House", "White Kettle House"] {
    expect ring_round(tab, name) == :middling
  }

  for name in [
    "Goose Pass", "Needle Pass", "Little Bell House", "Old Gourd House", "Blue Moth House",
    "Old Bell House",
  ] {
    expect ring_round(tab, name) == :faint
  }
}

test "the rings follow a change of roads at once, while paused" {
  set_time_limit(1200s)
  (tab, atlas) = (open_world(), World(1).empire.atlas)
  tab.click("Pause")
  drag_between(tab, atlas, "Thunder Pass", "Little Kettle House")
  drag_between(tab, atlas, "Thunder Pass", "Old Gourd House")
  wait(20ms)
  expect ring_round(tab, "Old Heron House") == :bold
    and ring_round(tab, "Thunder Pass") == :middling

  tab.click("Oxbow")
  wait(20ms)
  expect ring_round(tab, "Old Heron House") == :faint and ring_round(tab, "Thunder Pass") == :faint
}

test "arrows point out his house until another is spoiled, with fireworks only if he's caught"
    with Lots = falling_on("Gray Hare House") {
  set_time_limit(1200s)
  (tab, atlas) = (open_undrawn(), World(1).empire.atlas)
  (accused, is_caught) = each(("Gray Hare House", true), ("Blue Carp House", false))
  house = spot_of(atlas, "Gray Hare House")
  tab.click("Hunt a hidden scribe")
  pass_time(tab, 1m)
  tab.click("Pause")
  click_on(tab, spot_of(atlas, accused))
  tab.click("Accuse")
  skip_ahead(tab, 1s)
  expect has_fireworks(tab, house) == is_caught

  skip_ahead(tab, 7s)
  expect arrows_round(tab, house) == 4 and not has_fireworks(tab, house)
  expect is_slate(color_at(tab, house - vec2(0, 5)))

  click_on(tab, atlas.at(60))
  skip_ahead(tab, 0s)
  expect arrows_round(tab, house) == 0
}
