// These tests mix the mouse with the keyboard, and check which site the hint is about.
import test_tabs { BrowserTab, css, wait }
import ./court/world { World }
import ./land/sites { great_pass }
import ./viewer { lens_of, open_paused, point_to, site_named }

with test_tabs

fn hint_in(tab: BrowserTab) -> Text { tab.texts(css(".hint"))[0] }

test "when the wheel moves the map under a still mouse, a click smudges the house in the hint" {
  set_time_limit(1200s)
  (tab, atlas) = (open_paused(1328, 720), World(1).empire.atlas)
  for _ in 0..2 { tab.press("+") }
  at = lens_of(tab, atlas).to_canvas(atlas.at(site_named(atlas, "Black Drum House")))
  tab.point_at(css("canvas"), at.x, at.y)
  expect hint_in(tab).starts_with("Black Drum House")
  for _ in 0..6 { tab.scroll_by(css("canvas"), 0.0, 400.0) }
  wait(2s)
  expect (lens_of(tab, atlas).zoom - 1).abs() < 0.01

  // It's the house that's there now.
  named = atlas.places.first_where(place => hint_in(tab).starts_with(place.name))
    else panic("the hint names no house")
  tab.pointer_down()
  tab.pointer_up()
  point_to(tab, named.at)
  expect hint_in(tab).starts_with(named.name) and hint_in(tab).ends_with("Click to clean it.")
}

test "the hint goes from the keyboard's cursor to the mouse, and back" {
  set_time_limit(1200s)
  (tab, atlas) = (open_paused(1328, 720), World(1).empire.atlas)
  tab.press_in("Cinnabar", "shift+tab")
  tab.press("right")
  expect hint_in(tab).starts_with("Gray Drum House")
  point_to(tab, atlas.at(great_pass))
  expect hint_in(tab).starts_with("Thunder Pass")
  tab.press("left")
  expect hint_in(tab).starts_with("The capital")
}
