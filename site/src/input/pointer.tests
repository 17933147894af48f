// These tests play the page with fingers or a mouse, and read what came of it from the panel.
import test_tabs { BrowserTab, css, wait }
import ../court/world { World }
import ../land/terrain { map_size }
import ../lens { Lens }
import ../testing/empires { spot_of }
import ../testing/hands { click_on, finger, mouse, other_finger, point_to }
import ../testing/pixels { mosaic_at }
import ../testing/places { lens_of, on_canvas }
import ../testing/readings { hint_in, standing }
import ../testing/tabs { open_paused, open_undrawn, open_world }

with test_tabs

// The fox is sent away, so that no house is faulty.
fn open_tablet() -> BrowserTab {
  tab = open_undrawn(has_touch_screen: true)
  tab.tap("Let the fox do the smudging")
  tab
}

// Two houses on the canvas that a road could join, and the stone that would be left.
fn building_site(tab: BrowserTab) -> (Vec2, Vec2, Int) {
  empire = World(1).empire
  (atlas, network) = (empire.atlas, empire.network)
  trail = atlas.trails.last_where(
    one => network.can_build(one) and network.is_house(one.a) and network.is_house(one.b)
  ) else panic("no trail")
  (on_canvas(tab, atlas.at(trail.a)), on_canvas(tab, atlas.at(trail.b)), network.stone - trail.cost)
}

// One turn of the wheel only goes so far.
fn zoom_out(tab: BrowserTab) {
  for _ in 0..6 { tab.scroll_by(css(".map"), 0.0, 400.0) }
}

// How far one province's name is below another's, which grows with the zoom.
fn spread(tab: BrowserTab) -> F64 {
  labels = tab.bounding_boxes(css(".label"))
  labels[2].y - labels[0].y
}

test "one finger smudges a house, chooses a province, and builds a road unless it's interrupted" {
  set_time_limit(1200s)
  tab = open_tablet()
  ((house, neighbor, stone_left), atlas) = (building_site(tab), World(1).empire.atlas)
  before = standing(tab)
  finger.put_down(tab, house)
  finger.move_to(tab, neighbor)
  expect tab.has_text(css(".hint"), "Let go to build")
  tab.cancel_touch()
  expect standing(tab) == before and not tab.has_text(css(".hint"), "Let go to build")

  finger.drag(tab, house, neighbor)
  expect standing(tab) == ["Longmillet", "0 of 5 faulty", "{stone_left} in store"]

  finger.press(tab, house)
  expect standing(tab) == ["Longmillet", "1 of 5 faulty", "{stone_left} in store"]

  tab.tap(atlas.places[9].name)
  expect standing(tab)[0] == atlas.places[9].name
  finger.press(tab, on_canvas(tab, atlas.at(4) - vec2(0, 30)))
  expect standing(tab)[0] == atlas.places[4].name
}

test "neither a right click on a name nor a click on the capital chooses anything" {
  set_time_limit(1200s)
  (tab, atlas) = (open_paused(1328, 720), World(1).empire.atlas)
  untouched: List<Text> = ["Longmillet", "0 of 5 faulty", "105 in store"]
  tab.right_click("Tealeaf")
  expect standing(tab) == untouched
  point_to(tab, spot_of(atlas, "Tealeaf"))
  expect hint_in(tab) == "Tealeaf. Click to see its routes."
  click_on(tab, spot_of(atlas, "the capital"))
  expect standing(tab) == untouched
}

test "a new empire drops a press that began in the old one" {
  set_time_limit(1200s)
  (tab, atlas) = (open_paused(1328, 720), World(1).empire.atlas)
  mouse.put_down(tab, on_canvas(tab, spot_of(atlas, "Old Ox House")))
  expect hint_in(tab).starts_with("Old Ox House")
  tab.press_in("New empire", "enter")
  expect hint_in(tab).starts_with("Red rings")
  mouse.lift(tab)
  expect tab.is_checked("Let the fox do the smudging") and tab.is_visible("1 of 5 faulty")
}

test "a pinch that begins on a house zooms the map, and does nothing else" {
  set_time_limit(1200s)
  tab = open_tablet()
  (house, neighbor, _) = building_site(tab)
  before = standing(tab)
  whole_map = spread(tab)
  for lifted in [[finger, other_finger], [other_finger, finger]] {
    // Neither finger moves.
    finger.put_down(tab, house)
    other_finger.put_down(tab, neighbor)
    for one in lifted { one.lift(tab) }
    expect standing(tab) == before

    // The first has sketched a road by the time that the second comes down.
    finger.put_down(tab, house)
    finger.move_to(tab, neighbor)
    other_finger.put_down(tab, house)
    for one in lifted { one.lift(tab) }
    expect standing(tab) == before

    // They end twice as far apart, and the first has gone just where a road would.
    finger.put_down(tab, house)
    other_finger.put_down(tab, house * 2 - neighbor)
    finger.move_to(tab, neighbor)
    for one in lifted { one.lift(tab) }
    expect standing(tab) == before
    expect (spread(tab) - 2.0 * whole_map).abs() < 2.0
    zoom_out(tab)
    expect spread(tab) == whole_map
  }
}

test "a pinch with one finger on a province's name zooms too, and neither smudges nor builds" {
  set_time_limit(1200s)
  tab = open_tablet()
  (house, neighbor, _) = building_site(tab)
  (name, before) = (on_canvas(tab, World(1).empire.atlas.at(9) + vec2(0, 26)), standing(tab))
  whole_map = spread(tab)
  for landed in [[finger, other_finger], [other_finger, finger]] {
    for does_slide in [false, true] {
      for one in landed {
        one.put_down(tab, if one == finger { house } else { name })
      }

      if does_slide { finger.move_to(tab, neighbor) }
      for one in landed { one.lift(tab) }
      expect standing(tab) == before
      zoom_out(tab)
    }
  }

  finger.put_down(tab, name)
  other_finger.put_down(tab, name - vec2(0, 68))
  other_finger.move_to(tab, name - vec2(0, 136))
  expect (spread(tab) - 2.0 * whole_map).abs() < 2.0
}

// The ends of each road between two houses on the canvas, once from each end.
fn roads_through(lens: Lens) -> List<(Vec2, Vec2)> {
  empire = World(1).empire
  empire.network.roads
    .filter(road => empire.network.is_house(road.a) and empire.network.is_house(road.b))
    .map(road => (lens.to_canvas(empire.atlas.at(road.a)), lens.to_canvas(empire.atlas.at(road.b))))
    .flat_map(((one, other)) => [(one, other), (other, one)])
}

test "a drag that's let go over the panel leaves the roads alone" {
  set_time_limit(1200s)
  tab = open_undrawn()
  tab.press("+")
  (before, lens) = (standing(tab), lens_of(tab, World(1).empire.atlas))
  expect (lens.center - map_size / 2).length() < 1
  (from, to) = roads_through(lens).first_where(
    ((one, other)) => one.x < 1006 and other.x > 1020 and 0 < one.y < 720 and 0 < other.y < 720
  ) else panic("no road runs under the panel")
  mouse.drag(tab, from, to)
  expect standing(tab) == before
}

fn is_within(at: Vec2, size: Vec2) -> Bool { 0 <= at.x < size.x and 0 <= at.y < size.y }

// The panel is beside the map in a wide window, and below it in a narrow one.
test "on a zoomed map, a drag along any road changes it just when it ends on the canvas" {
  set_time_limit(1200s)
  (tab, (width, height)) = (open_undrawn(), each((1328, 720), (700, 900)))
  tab.resize(width, height)
  wait(50ms)
  tab.press("+")
  (lens, window) = (lens_of(tab, World(1).empire.atlas), vec2(F32(width), F32(height)))
  var changed = 0, left_alone = 0
  for (from, to) in roads_through(lens) {
    if not is_within(from, lens.canvas_size) or not is_within(to, window) { continue }
    (before, is_in_sight) = (standing(tab), is_within(to, lens.canvas_size))
    mouse.drag(tab, from, to)
    expect (standing(tab) != before) == is_in_sight and standing(tab)[0] == "Longmillet"
    if is_in_sight { changed += 1 } else { left_alone += 1 }
  }

  expect changed > 0 and left_alone > 0
}

test "a finger that's dragged from a province's name pans the map, and leaves no hint behind" {
  set_time_limit(1200s)
  tab = open_undrawn(has_touch_screen: true)
  tab.resize(1328, 800)  // That's high enough for Quince to show once the map is zoomed.
  wait(50ms)
  tab.press("+")
  box = tab.bounding_box("Quince")
  before = (standing(tab), hint_in(tab))
  start = vec2(F32(box.x), F32(box.y)) + vec2(20, 5)
  finger.drag(tab, start, start + vec2(50, 0))
  expect (tab.bounding_box("Quince").x - box.x - 50.0).abs() < 1.0
  expect (standing(tab), hint_in(tab)) == before
}

test "wherever a finger begins and however it goes, the hint is about the empire again afterward" {
  set_time_limit(1200s)
  tab = open_tablet()
  (town, hint) = (World(1).empire.atlas.at(9), hint_in(tab))
  (its_name, open_land) = (town + vec2(0, 26), vec2(1080, 20))
  for start in [town, open_land, its_name] {
    for is_interrupted in [false, true] {
      finger.put_down(tab, on_canvas(tab, start))
      finger.move_to(tab, on_canvas(tab, town - vec2(0, 30)))
      if is_interrupted { tab.cancel_touch() } else { finger.lift(tab) }
      expect hint_in(tab) == hint
    }
  }
}

test "the wheel zooms in, a drag on open land pans, and 0 shows the whole map again" {
  set_time_limit(1200s)
  tab = open_world()
  empire = World(1).empire
  (flag, name) = (empire.atlas.places[9].flag(), empire.atlas.places[9].name)
  before = tab.bounding_box(name)
  point_to(tab, flag)
  tab.scroll_by(css("canvas"), 0.0, -400.0)
  zoomed = tab.bounding_box(name)
  expect zoomed.y > before.y + 20.0

  mouse.drag(tab, vec2(900, 700), vec2(850, 670))
  wait(20ms)
  panned = tab.bounding_box(name)
  expect (panned.x - zoomed.x + 50.0).abs() < 1.0 and (panned.y - zoomed.y + 30.0).abs() < 1.0
  expect mosaic_at(tab, flag) != empire.edict.picture

  tab.press("0")
  wait(20ms)
  expect tab.bounding_box(name) == before and mosaic_at(tab, flag) == empire.edict.picture
}
