// This test looks at a finished empire. The fireworks for a catch are in marks.tests.
import test_tabs { css }
import ../court/world { World }
import ../testing/pixels { color_at, is_red }
import ../testing/tabs { open_world, skip_ahead }

with test_tabs

test "finishing every province sets off fireworks, and a new empire starts over" {
  set_time_limit(1200s)
  tab = open_world()
  places = World(1).empire.atlas.places
  tab.set_gpu_drawing(false)
  for seat in 1..=10 {
    tab.click(places[seat].name)
    if tab.is_enabled(css("button.primary")) { tab.click(css("button.primary")) }
  }

  skip_ahead(tab, 1s)
  expect tab.texts(css(".tally"))[1] == "10 of 10 have three roads"
  expect tab.has_text(css(".hint"), "Three roads to every province!")

  // The first burst is red, and one of its rays points straight to the right.
  burst = bursts([places[0].flag()], 1.25)[0]
  expect List
      .filled_by(12, step => burst.center + vec2(36 + F32(step) * 2, 4))
      .count(at => is_red(color_at(tab, at)))
    >= 4

  names = tab.texts(css(".label"))
  tab.click("New empire")
  tab.click("Found a new one")
  skip_ahead(tab, 1s)
  expect tab.texts(css(".label")) != names and tab.has_text(css(".hint"), "Red rings")

  // The picture has moved with the names, each of which is just below its town's red roofs.
  for label in tab.bounding_boxes(css(".label")) {
    expect is_red(tab.color_at(css("canvas"), label.x + label.width / 2.0, label.y - 30.0 * 0.72))
  }
}
