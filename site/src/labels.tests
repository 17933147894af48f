// These tests press small maps, where the provinces' names crowd the sites.
import test_tabs { BrowserTab, css, wait }
import ./court/world { World }
import ./land/sites { great_pass }
import ./viewer { click_at, middle_of, on_canvas, open_paused, site_named, tap_at }

with test_tabs

// The chosen province, the count of faulty houses and the stone.
fn standing(tab: BrowserTab) -> List<Text> { tab.texts(css(".province h2, .stock")) }

// The name of each suspect in the first empire, and the middle of its diamond.
fn diamonds(tab: BrowserTab) -> List<(Text, (F64, F64))> {
  var world = World(1)
  world.start_hunt(great_pass, 7)
  (suspected, boxes) = (world.empire.suspects(), tab.bounding_boxes(css(".suspect")))
  List.filled_by(
    boxes.size,
    index => (world.empire.atlas.places[suspected[index]].name, middle_of(boxes[index])),
  )
}

test "a tap on the middle of any diamond asks about its house, and so does a click over a name" {
  set_time_limit(1200s)
  (width, height) = each((390, 800), (844, 390), (768, 1024), (360, 640))
  tab = open_paused(width, height)
  tab.click("Hunt a hidden scribe")
  expect diamonds(tab).size == 43
  for (name, middle) in diamonds(tab) {
    for has_mouse in [false, true] {
      if has_mouse and name != "Black Moth House" { continue }
      if has_mouse { click_at(tab, middle) } else { tap_at(tab, middle) }
      wait(600ms)
      expect tab.texts(css("dialog h2")) == ["Accuse {name}?"]
      tab.tap("Keep hunting")
      wait(600ms)
    }
  }

  expect standing(tab) == ["Longmillet", "105 in store"]
}

test "on a phone, a tap on any house smudges or cleans it, and one on a name only chooses" {
  set_time_limit(1200s)
  (tab, atlas) = (open_paused(390, 800), World(1).empire.atlas)
  houses = atlas.places[great_pass..]
  expect houses.size == 73
  for house in houses {
    for faulty in [1, 0] {
      tap_at(tab, on_canvas(tab, house.at))
      expect standing(tab) == ["Longmillet", "{faulty} of 5 faulty", "105 in store"]
      wait(1s)
    }
  }

  for seat in atlas.places[1..great_pass] {
    tap_at(tab, middle_of(tab.bounding_box(seat.name)))
    expect standing(tab) == [seat.name, "0 of 5 faulty", "105 in store"]
  }
}

test "on a phone, a finger drags a road from a seat, or from a house beside a name" {
  set_time_limit(1200s)
  (tab, atlas) = (open_paused(390, 800), World(1).empire.atlas)
  for (from, to, stone) in [
    ("Cinnabar", "Gray Hare House", 108),
    ("Gray Hare House", "Cinnabar", 105),
    ("Gray Hare House", "Blue Carp House", 109),
  ] {
    (from_x, from_y) = on_canvas(tab, atlas.at(site_named(atlas, from)))
    (to_x, to_y) = on_canvas(tab, atlas.at(site_named(atlas, to)))
    tab.finger_down(css(".map"), from_x, from_y)
    tab.finger_move(css(".map"), to_x, to_y)
    tab.finger_up()
    expect standing(tab) == ["Longmillet", "0 of 5 faulty", "{stone} in store"]
  }
}
