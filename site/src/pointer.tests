// These tests play the page with fingers or a mouse, and read what came of it from the panel.
import test_tabs { BrowserTab, css, wait }
import ./court/world { World }
import ./lens { Lens }
import ./testing/places { on_canvas }
import ./testing/tabs { open_undrawn }

with test_tabs

// The fox is sent away, so that no house is faulty.
fn open_tablet() -> BrowserTab {
  tab = open_undrawn(has_touch_screen: true)
  tab.tap("Let the fox do the smudging")
  tab
}

// Two houses that a road could join, and the stone that would be left.
fn building_site() -> (Vec2, Vec2, Int) {
  empire = World(1).empire
  (atlas, network) = (empire.atlas, empire.network)
  trail = atlas.trails.last_where(
    one => network.can_build(one) and network.is_house(one.a) and network.is_house(one.b)
  ) else panic("no trail")
  (atlas.at(trail.a), atlas.at(trail.b), network.stone - trail.cost)
}

fn touch(tab: BrowserTab, at: Vec2, finger: Int = 1) {
  (x, y) = on_canvas(tab, at)
  tab.finger_down(css(".map"), x, y, finger: finger)
}

fn slide(tab: BrowserTab, to: Vec2, finger: Int = 1) {
  (x, y) = on_canvas(tab, to)
  tab.finger_move(css(".map"), x, y, finger: finger)
}

// One turn of the wheel only goes so far.
fn zoom_out(tab: BrowserTab) {
  for _ in 0..6 { tab.scroll_by(css(".map"), 0.0, 400.0) }
}

fn stocks(tab: BrowserTab) -> List<Text> { tab.texts(css(".stock")) }

fn chosen(tab: BrowserTab) -> List<Text> { tab.texts(css(".province h2")) }

// How far one province's name is below another's, which grows with the zoom.
fn spread(tab: BrowserTab) -> F64 {
  labels = tab.bounding_boxes(css(".label"))
  labels[2].y - labels[0].y
}

test "one finger smudges a house, chooses a province, and builds a road unless it's interrupted" {
  set_time_limit(1200s)
  tab = open_tablet()
  ((house, neighbor, stone_left), atlas) = (building_site(), World(1).empire.atlas)
  before = stocks(tab)
  touch(tab, house)
  slide(tab, neighbor)
  expect tab.has_text(css(".hint"), "Let go to build")
  tab.cancel_touch()
  expect stocks(tab) == before and not tab.has_text(css(".hint"), "Let go to build")

  touch(tab, house)
  slide(tab, neighbor)
  tab.finger_up()
  expect stocks(tab) == ["0 of 5 faulty", "{stone_left} in store"]

  touch(tab, house)
  tab.finger_up()
  expect stocks(tab) == ["1 of 5 faulty", "{stone_left} in store"]

  tab.tap(atlas.places[9].name)
  expect chosen(tab) == [atlas.places[9].name]
  touch(tab, atlas.at(4) - vec2(0, 30))
  tab.finger_up()
  expect chosen(tab) == [atlas.places[4].name]
}

test "a pinch that begins on a house zooms the map, and does nothing else" {
  set_time_limit(1200s)
  tab = open_tablet()
  (house, neighbor, _) = building_site()
  before = (stocks(tab), chosen(tab))
  whole_map = spread(tab)
  for lifted in [[1, 2], [2, 1]] {
    // Neither finger moves.
    touch(tab, house)
    touch(tab, neighbor, finger: 2)
    for finger in lifted { tab.finger_up(finger: finger) }
    expect (stocks(tab), chosen(tab)) == before

    // The first has sketched a road by the time that the second comes down.
    touch(tab, house)
    slide(tab, neighbor)
    touch(tab, house, finger: 2)
    for finger in lifted { tab.finger_up(finger: finger) }
    expect (stocks(tab), chosen(tab)) == before

    // They end twice as far apart, and the first has gone just where a road would.
    touch(tab, house)
    touch(tab, house * 2 - neighbor, finger: 2)
    slide(tab, neighbor)
    for finger in lifted { tab.finger_up(finger: finger) }
    expect (stocks(tab), chosen(tab)) == before
    expect (spread(tab) - 2.0 * whole_map).abs() < 2.0
    zoom_out(tab)
    expect spread(tab) == whole_map
  }
}

test "a pinch with one finger on a province's name zooms too, and neither smudges nor builds" {
  set_time_limit(1200s)
  tab = open_tablet()
  (house, neighbor, _) = building_site()
  (name, before) = (World(1).empire.atlas.at(9) + vec2(0, 26), stocks(tab))
  whole_map = spread(tab)
  for landed in [[1, 2], [2, 1]] {
    for does_slide in [false, true] {
      for finger in landed {
        touch(tab, if finger == 1 { house } else { name }, finger: finger)
      }

      if does_slide { slide(tab, neighbor) }
      for finger in landed { tab.finger_up(finger: finger) }
      expect stocks(tab) == before
      zoom_out(tab)
    }
  }

  touch(tab, name)
  touch(tab, name - vec2(0, 100), finger: 2)
  slide(tab, name - vec2(0, 200), finger: 2)
  expect (spread(tab) - 2.0 * whole_map).abs() < 2.0
}

// Zooms in on the middle of the map, and gives the lens that the page should then have.
fn zoom_in(tab: BrowserTab) -> Lens {
  box = tab.bounding_box(css("canvas"))
  var lens = Lens { canvas_size: vec2(F32(box.width), F32(box.height)) }
  whole_map = spread(tab)
  tab.press("+")
  lens.follow(gestures.Motion {
    x: box.width / 2.0,
    y: box.height / 2.0,
    scale: spread(tab) / whole_map,
  })

  lens
}

fn drag_on_canvas(tab: BrowserTab, from: Vec2, to: Vec2) {
  tab.point_at(css(".map"), from.x, from.y)
  tab.pointer_down()
  tab.point_at(css(".map"), to.x, to.y)
  tab.pointer_up()
}

// The ends of each road between two houses on the canvas, once from each end.
fn roads_through(lens: Lens) -> List<(Vec2, Vec2)> {
  empire = World(1).empire
  empire.network.roads
    .filter(road => empire.network.is_house(road.a) and empire.network.is_house(road.b))
    .map(road => (lens.to_canvas(empire.atlas.at(road.a)), lens.to_canvas(empire.atlas.at(road.b))))
    .flat_map(((one, other)) => [(one, other), (other, one)])
}

test "a drag that's let go over the panel leaves the roads alone" {
  set_time_limit(1200s)
  tab = open_undrawn()
  (before, lens) = (stocks(tab), zoom_in(tab))
  (from, to) = roads_through(lens).first_where(
    ((one, other)) => one.x < 1006 and other.x > 1020 and 0 < one.y < 720 and 0 < other.y < 720
  ) else panic("no road runs under the panel")
  drag_on_canvas(tab, from, to)
  expect stocks(tab) == before
}

fn is_within(at: Vec2, size: Vec2) -> Bool { 0 <= at.x < size.x and 0 <= at.y < size.y }

// The panel is beside the map in a wide window, and below it in a narrow one.
test "on a zoomed map, a drag along any road changes it just when it ends on the canvas" {
  set_time_limit(1200s)
  (tab, (width, height)) = (open_undrawn(), each((1328, 720), (700, 900)))
  tab.resize(width, height)
  wait(50ms)
  (lens, window) = (zoom_in(tab), vec2(F32(width), F32(height)))
  var changed = 0, left_alone = 0
  for (from, to) in roads_through(lens) {
    if not is_within(from, lens.canvas_size) or not is_within(to, window) { continue }
    (before, is_in_sight) = (stocks(tab), is_within(to, lens.canvas_size))
    drag_on_canvas(tab, from, to)
    expect (stocks(tab) != before) == is_in_sight
    if is_in_sight { changed += 1 } else { left_alone += 1 }
  }

  expect changed > 0 and left_alone > 0
}

test "a finger that's dragged from a province's name pans the map, and leaves no hint behind" {
  set_time_limit(1200s)
  tab = open_undrawn(has_touch_screen: true)
  tab.resize(1328, 800)  // That's high enough for Quince to show once the map is zoomed.
  wait(50ms)
  _ = zoom_in(tab)
  box = tab.bounding_box("Quince")
  before = (stocks(tab), chosen(tab), tab.texts(css(".hint")))
  tab.finger_down(css(".map"), box.x + 20.0, box.y + 5.0)
  tab.finger_move(css(".map"), box.x + 70.0, box.y + 5.0)
  tab.finger_up()
  expect (tab.bounding_box("Quince").x - box.x - 50.0).abs() < 1.0
  expect (stocks(tab), chosen(tab), tab.texts(css(".hint"))) == before
}

test "wherever a finger begins and however it goes, the hint is about the empire again afterward" {
  set_time_limit(1200s)
  tab = open_tablet()
  (town, hint) = (World(1).empire.atlas.at(9), tab.texts(css(".hint")))
  (its_name, open_land) = (town + vec2(0, 26), vec2(1080, 20))
  for start in [town, open_land, its_name] {
    for is_interrupted in [false, true] {
      touch(tab, start)
      slide(tab, town - vec2(0, 30))
      if is_interrupted { tab.cancel_touch() } else { tab.finger_up() }
      expect tab.texts(css(".hint")) == hint
    }
  }
}
