import shading { vec2 }
import test_tabs { BrowserTab, css, open_tab, wait }
import ../court/edicts { Mischief }
import ../court/world { World }
import ../testing/empires { spot_of }
import ../testing/hands { click_on, mouse }
import ../testing/readings { tally_in }
import ../testing/tabs { open_undrawn, pass_time }

with test_tabs

fn color_of(tab: BrowserTab, swatch: Str) -> Text? { tab.attribute(swatch, "style") }

test "a half-laid edict is still there after Escape" {
  tab = open_tab("/")
  for step in ["Lay your own edict", "jade", "Row 1, column 1"] { tab.click(step) }
  tab.press("escape")
  tab.click("Lay your own edict")
  expect color_of(tab, "Row 1, column 1") == color_of(tab, "jade")
}

const names: List<Text> = ["ivory", "gold", "vermilion", "jade", "lapis", "sky", "soot", "ink"]

test "ink is the eighth glaze, and is kept like the others" {
  tab = open_tab("/")
  tab.click("Lay your own edict")
  expect tab.count(css(".glazes button")) == 8
  for index, name in names {
    expect tab.attribute(css(".glazes button:nth-child({index + 1})"), "aria-label") == name
    expect tab.attribute(name, "aria-pressed") == "{name == "vermilion"}"
  }

  expect color_of(tab, "ink") == "background-color: rgb(148, 39, 208);"
  for step in ["ink", "Row 1, column 1"] { tab.click(step) }
  tab.press("escape")
  tab.click("Lay your own edict")
  expect color_of(tab, "Row 1, column 1") == color_of(tab, "ink")
  expect color_of(tab, "Row 1, column 2") == color_of(tab, "sky")
  expect tab.attribute("vermilion", "aria-pressed") == "true"
}

test "the glazes fit on one row, on a wide screen and on a phone" {
  set_time_limit(120s)
  (width, height) = each((1328, 720), (390, 800))
  tab = open_tab("/")
  tab.resize(width, height)
  tab.click("Lay your own edict")
  wait(1s)
  boxes = tab.bounding_boxes(css(".glazes button"))
  expect boxes.size == 8 and boxes.all(box => box.y == boxes[0].y and box.width >= 24.0)
  expect boxes[0].x >= 0.0 and boxes[7].x + boxes[7].width <= F64(width)
  expect not tab.overflows_horizontally(css("dialog"))
}

type Exit = escape | click_outside | send | leave_it_to_the_emperor

fn leave(tab: BrowserTab, exit: Exit) {
  match exit {
    :escape => tab.press("escape")
    :click_outside => mouse.press(tab, vec2(-20, 20), on: "dialog")
    :send => tab.click("Send")
    :leave_it_to_the_emperor => tab.click("Leave it to the emperor")
  }
}

test "however the workshop is left, and in whatever empire it's opened again, it has every tile" {
  set_time_limit(120s)
  tab = open_tab("/")
  for step in ["Lay your own edict", "jade", "Fill"] { tab.click(step) }
  for exit in Exit.all {
    for row in 1..=2 {
      tab.click("gold")
      tab.click("Row {row}, column {Int(exit) + 1}")
      leave(tab, exit)
      expect tab.count(css("dialog")) == 0
      if row == 2 { tab.click("New empire") }
      tab.click("Lay your own edict")
      (gold, jade) = (color_of(tab, "gold") else "", color_of(tab, "jade") else "")
      gilded = Int(exit) * 2 + row
      expect tab.count(css(`.draft [style="` + gold + `"]`)) == gilded
      expect tab.count(css(`.draft [style="` + jade + `"]`)) == 64 - gilded
    }
  }
}

// ## What becomes of an edict with purple in it

// Sends the fox away, and then an edict that's filled with ink before these steps. A minute passes.
fn send_purple(steps: [Text] = []) -> BrowserTab {
  tab = open_undrawn()
  for step in ["Let the fox do the smudging", "Lay your own edict", "ink", "Fill"] {
    tab.click(step)
  }

  for step in steps { tab.click(step) }
  tab.click("Send")
  pass_time(tab, 1m)
  tab
}

// The steps that lay these rows over the ink, with gold for g, ivory for i and soot for k.
fn steps_for(rows: Str) -> List<Text> {
  var steps = List<Text>()
  for (letter, glaze) in [('g', Glaze.gold), ('i', :ivory), ('k', :soot)] {
    steps.push(glaze.name)
    for tile in 0..side * side {
      (row, column) = (tile / side, tile % side)
      if Char(rows[tile + row]) == letter { steps.push("Row {row + 1}, column {column + 1}") }
    }
  }

  steps
}

// Spoils a house, or cleans a faulty one.
fn toggle(tab: BrowserTab, house: Str, mischief: Mischief) {
  atlas = World(1).empire.atlas
  tab.click(if mischief == :smudge { "Smudge" } else { "Forge" })
  click_on(tab, spot_of(atlas, house))
}

fn belief_of(tab: BrowserTab, province: Str) -> Text {
  tab.click(province)
  tab.texts(css(".belief"))[0]
}

test "a smudge does an all-purple edict no harm, but spoils the emperor's next" {
  set_time_limit(1200s)
  tab = send_purple()
  expect tally_in(tab) == "10 of 10 fly a true edict"
  toggle(tab, "Thunder Pass", :smudge)
  expect tab.is_visible("1 of 5 faulty")
  pass_time(tab, 1m)
  expect tally_in(tab) == "10 of 10 fly a true edict"
  expect belief_of(tab, "Longmillet") == "It flies the exact edict."

  tab.click("Lay your own edict")
  tab.click("Leave it to the emperor")
  pass_time(tab, 1m)
  expect belief_of(tab, "Longmillet").starts_with("It believes 17 false tiles.")
}

test "of a forger's skull, only the tiles that aren't purple are false" {
  set_time_limit(1200s)
  tab = send_purple()
  toggle(tab, "Thunder Pass", :forgery)
  pass_time(tab, 1m)
  expect tally_in(tab) == "7 of 10 fly a true edict"
  for name in ["Cinnabar", "Longmillet", "Goldreed"] {
    expect belief_of(tab, name) == "It believes 36 false tiles."
  }
}

test "three routes outvote a forger of a purple edict, and a smudge makes no bad copy of it" {
  set_time_limit(1200s)
  tab = send_purple()
  toggle(tab, "Green Drum House", :forgery)
  pass_time(tab, 1m)
  expect tally_in(tab) == "10 of 10 fly a true edict"
  for name in ["Bellwater", "Oxbow"] {
    expect belief_of(tab, name) == "It flies the exact edict, in spite of 1 bad copy."
  }

  for _ in 0..2 { toggle(tab, "Green Drum House", :smudge) }
  pass_time(tab, 1m)
  expect tab.is_visible("1 of 5 faulty")
  for name in ["Bellwater", "Oxbow"] { expect belief_of(tab, name) == "It flies the exact edict." }
}

test "a smudge only harms the half of an edict that isn't purple" {
  set_time_limit(1200s)
  tab = send_purple(steps_for("####gggg ".repeat(8)))
  for pass in ["Thunder Pass", "Goose Pass"] { toggle(tab, pass, :smudge) }
  pass_time(tab, 1m)
  expect belief_of(tab, "Longmillet") == "It believes 7 false tiles."
  expect belief_of(tab, "Peachgate") == "The copies disagree, which leaves 16 tiles bare."
}

test "a forger does no harm to an edict of his own skull" {
  set_time_limit(1200s)
  tab = send_purple(
    steps_for("##iiii## #iiiiii# #kkiikk# #kkiikk# #iikkii# ##iiii## ##ikik## ########")
  )
  toggle(tab, "Thunder Pass", :forgery)
  pass_time(tab, 1m)
  expect tab.is_visible("1 of 5 faulty") and tally_in(tab) == "10 of 10 fly a true edict"
}
