// These tests play the page with the keyboard alone.
import test_tabs { BrowserTab, css }
import ./court/world { World }
import ./land/atlas { Atlas }
import ./land/sites { great_pass }
import ./rules/network { Site }
import ./viewer { open_undrawn }

with test_tabs

fn stocks(tab: BrowserTab) -> List<Text> { tab.texts(css(".stock")) }

// Presses whichever arrow points most nearly at the site, until the cursor is on it.
fn walk_to(tab: BrowserTab, atlas: Atlas, goal: Site) {
  for _ in 0..atlas.places.size {
    label = tab.name_of(css(":focus"))
    here = atlas.places.find_where(place => label == "Map cursor, on {place.name}")
      else panic("the focus is on {label}")
    if here == goal { return }
    way = atlas.at(goal) - atlas.at(here)
    tab.press(match (way.x.abs() >= way.y.abs(), way.x > 0, way.y > 0) {
      (true, true, _) => "right"
      (true, false, _) => "left"
      (false, _, true) => "down"
      (false, _, false) => "up"
    })
  }

  panic("the arrows go round in circles")
}

test "the keyboard can clean a house that's no bottleneck, and tear up a road" {
  set_time_limit(1200s)
  tab = open_undrawn()
  empire = World(1).empire
  tab.press_in(css("button.primary"), "enter")
  expect stocks(tab) == ["1 of 5 faulty", "73 in store"] and not tab.is_visible("Thunder Pass")

  tab.press_in(empire.atlas.places[1].name, "shift+tab")
  walk_to(tab, empire.atlas, great_pass)
  tab.press("enter")
  expect stocks(tab) == ["0 of 5 faulty", "73 in store"]

  road = empire.network.roads.first_where(one => one.a == great_pass) else panic("no road")
  tab.press("r")
  walk_to(tab, empire.atlas, road.b)
  tab.press("enter")
  expect stocks(tab) == ["0 of 5 faulty", "{73 + road.cost} in store"]
}

test "+ and 0 zoom the map while a button has the focus" {
  set_time_limit(1200s)
  tab = open_undrawn()
  whole_map = tab.bounding_box("Quince")
  tab.press_in("Pause", "+")
  expect tab.bounding_box("Quince") != whole_map
  tab.press("0")
  expect tab.bounding_box("Quince") == whole_map
}
