// This test looks at the diamonds that lie over the suspects.
import test_tabs { BrowserTab, css, wait }
import ./court/world { World }
import ./lots { Lots, falling_on }
import ./testing/pixels { ring_round }
import ./testing/places { on_canvas }
import ./testing/tabs { open_undrawn, pass_time, skip_ahead }

with test_tabs

// The houses that have a suspect's mark on them, in alphabetical order.
fn marked(tab: BrowserTab) -> List<Text> {
  boxes = tab.bounding_boxes(css(".suspect"))
  under_a_mark = World(1).empire.atlas.places.filter(place => {
    at = on_canvas(tab, place.at - vec2(0, 10))
    boxes.any(box => box.x < at.x < box.x + box.width and box.y < at.y < box.y + box.height)
  })

  under_a_mark.map(place => place.name).sorted()
}

test "on a phone, a suspect shows both its mark and its ring, and a cleared house only its ring"
    with Lots = falling_on("Red Plum House") {
  set_time_limit(1200s)
  tab = open_undrawn()
  tab.resize(390, 800)
  tab.click("Hunt a hidden scribe")
  wait(20ms)
  expect marked(tab).size == 43
  pass_time(tab, 5s)
  for step in ["Lay your own edict", "jade", "Fill", "Send", "Goldreed"] { tab.click(step) }
  skip_ahead(tab, 1m)

  suspected: List<Text> = ["Red Plum House", "Silver Bell House", "White Kettle House"]
  expect tab.texts(css(".suspects button")) == suspected and marked(tab) == suspected
  expect tab.is_disabled("Old Ox House") and ring_round(tab, "Old Ox House") == :middling
  for name in suspected { expect ring_round(tab, name) == :middling }

  // A mark is large enough to see, and its corners stop short of the ring.
  scale = 390.0 / 1400.0
  expect tab.bounding_boxes(css(".suspect"))
    .all(box => 14.0 <= box.width < 2.0 * F64(spots.ring_radius) * scale)
  expect not tab.overflows_horizontally(css("aside"))

  tab.click("Give up")
  expect tab.count(css(".suspect")) == 0
}
