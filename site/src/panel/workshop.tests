import shading { vec2 }
import test_tabs { BrowserTab, css, open_tab, wait }
import ../court/world { World }
import ../testing/hands { mouse }
import ../testing/pixels { mosaic_at }
import ../testing/tabs { open_world, skip_ahead }

with test_tabs

fn color_of(tab: BrowserTab, swatch: Str) -> Text? { tab.attribute(swatch, "style") }

test "a half-laid edict is still there after Escape" {
  tab = open_tab("/")
  for step in ["Lay your own edict", "jade", "Row 1, column 1"] { tab.click(step) }
  tab.press("escape")
  tab.click("Lay your own edict")
  expect color_of(tab, "Row 1, column 1") == color_of(tab, "jade")
}

const names: List<Text> = ["ivory", "gold", "vermilion", "jade", "lapis", "sky", "soot", "ink"]

test "ink is the eighth glaze, and is kept like the others" {
  tab = open_tab("/")
  tab.click("Lay your own edict")
  expect tab.count(css(".glazes button")) == 8
  for index, name in names {
    expect tab.attribute(css(".glazes button:nth-child({index + 1})"), "aria-label") == name
    expect tab.attribute(name, "aria-pressed") == "{name == "vermilion"}"
  }

  expect color_of(tab, "ink") == "background-color: rgb(148, 39, 208);"
  for step in ["ink", "Row 1, column 1"] { tab.click(step) }
  tab.press("escape")
  tab.click("Lay your own edict")
  expect color_of(tab, "Row 1, column 1") == color_of(tab, "ink")
  expect color_of(tab, "Row 1, column 2") == color_of(tab, "sky")
  expect tab.attribute("vermilion", "aria-pressed") == "true"
}

test "the glazes fit on one row, on a wide screen and on a phone" {
  set_time_limit(120s)
  (width, height) = each((1328, 720), (390, 800))
  tab = open_tab("/")
  tab.resize(width, height)
  tab.click("Lay your own edict")
  wait(1s)
  boxes = tab.bounding_boxes(css(".glazes button"))
  expect boxes.size == 8 and boxes.all(box => box.y == boxes[0].y and box.width >= 24.0)
  expect boxes[0].x >= 0.0 and boxes[7].x + boxes[7].width <= F64(width)
  expect not tab.overflows_horizontally(css("dialog"))
}

type Exit = escape | click_outside | send | leave_it_to_the_emperor

fn leave(tab: BrowserTab, exit: Exit) {
  match exit {
    :escape => tab.press("escape")
    :click_outside => mouse.press(tab, vec2(-20, 20), on: "dialog")
    :send => tab.click("Send")
    :leave_it_to_the_emperor => tab.click("Leave it to the emperor")
  }
}

test "however the workshop is left, and in whatever empire it's opened again, it has every tile" {
  set_time_limit(120s)
  tab = open_tab("/")
  for step in ["Lay your own edict", "jade", "Fill"] { tab.click(step) }
  for exit in Exit.all {
    for row in 1..=2 {
      tab.click("gold")
      tab.click("Row {row}, column {Int(exit) + 1}")
      leave(tab, exit)
      expect tab.count(css("dialog")) == 0
      if row == 2 { tab.click("New empire") }
      tab.click("Lay your own edict")
      (gold, jade) = (color_of(tab, "gold") else "", color_of(tab, "jade") else "")
      gilded = Int(exit) * 2 + row
      expect tab.count(css(`.draft [style="` + gold + `"]`)) == gilded
      expect tab.count(css(`.draft [style="` + jade + `"]`)) == 64 - gilded
    }
  }
}

test "an edict that the player lays is flown by the capital, and then by the provinces" {
  set_time_limit(1200s)
  tab = open_world()
  places = World(1).empire.atlas.places
  tab.set_gpu_drawing(false)
  for step in ["Lay your own edict", "jade", "Fill", "gold", "Row 2, column 3", "Send"] {
    tab.click(step)
  }

  var own = Mosaic.plain(:jade)
  own.tiles[10] = :gold

  skip_ahead(tab, 1s)
  expect tab.texts(css(".edict h2")) == ["“Do as I say”"]
  expect tab.has_text(css(".belief"), "A newer one is on its way.")
  expect mosaic_at(tab, places[0].flag()) == own and mosaic_at(tab, places[9].flag()) != own

  skip_ahead(tab, 14s)
  expect mosaic_at(tab, places[9].flag()) == own
}
