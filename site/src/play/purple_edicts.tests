// These tests send edicts that have the smudge's own purple in them, and see what becomes of them.
import shading { sin, vec2 }
import test_tabs { BrowserTab, TestColor, css, wait }
import ../court/edicts { Mischief }
import ../court/world { World }
import ../land/sites { great_pass }
import ../rules/mosaic { Glaze, Mosaic, side }
import ../testing/empires { spot_of }
import ../testing/hands { click_on }
import ../testing/pixels {
  color_at, glaze_at, horsemen_in_the_open, is_gray, is_purple, is_red, mosaic_at,
}
import ../testing/readings { tally_in }
import ../testing/tabs { open_undrawn, pass_time, skip_ahead }

with test_tabs

// Sends the fox away, and then an edict that's filled with ink before these steps. A minute passes.
fn send_purple(steps: [Text] = []) -> BrowserTab {
  tab = open_undrawn()
  for step in ["Let the fox do the smudging", "Lay your own edict", "ink", "Fill"] {
    tab.click(step)
  }

  for step in steps { tab.click(step) }
  tab.click("Send")
  pass_time(tab, 1m)
  tab
}

// The steps that lay these rows over the ink, with gold for g, ivory for i and soot for k.
fn steps_for(rows: Str) -> List<Text> {
  var steps = List<Text>()
  for (letter, glaze) in [('g', Glaze.gold), ('i', :ivory), ('k', :soot)] {
    steps.push(glaze.name)
    for tile in 0..side * side {
      (row, column) = (tile / side, tile % side)
      if Char(rows[tile + row]) == letter { steps.push("Row {row + 1}, column {column + 1}") }
    }
  }

  steps
}

// Spoils a house, or cleans a faulty one.
fn toggle(tab: BrowserTab, house: Str, mischief: Mischief) {
  atlas = World(1).empire.atlas
  tab.click(if mischief == :smudge { "Smudge" } else { "Forge" })
  click_on(tab, spot_of(atlas, house))
}

fn belief_of(tab: BrowserTab, province: Str) -> Text {
  tab.click(province)
  tab.texts(css(".belief"))[0]
}

// The seats whose land is painted like this, just below the town.
fn seats_where(tab: BrowserTab, is_so: fn(TestColor) -> Bool) -> List<Int> {
  atlas = World(1).empire.atlas
  List
    .filled_by(10, index => index + 1)
    .filter(seat => is_so(color_at(tab, atlas.at(seat) + vec2(0, 40))))
}

// ## In the panel

test "a smudge does an all-purple edict no harm, but spoils the emperor's next" {
  set_time_limit(1200s)
  tab = send_purple()
  expect tally_in(tab) == "10 of 10 fly a true edict"
  toggle(tab, "Thunder Pass", :smudge)
  expect tab.is_visible("1 of 5 faulty")
  pass_time(tab, 1m)
  expect tally_in(tab) == "10 of 10 fly a true edict"
  expect belief_of(tab, "Longmillet") == "It flies the exact edict."

  tab.click("Lay your own edict")
  tab.click("Leave it to the emperor")
  pass_time(tab, 1m)
  expect belief_of(tab, "Longmillet").starts_with("It believes 17 false tiles.")
}

test "of a forger's skull, only the tiles that aren't purple are false" {
  set_time_limit(1200s)
  tab = send_purple()
  toggle(tab, "Thunder Pass", :forgery)
  pass_time(tab, 1m)
  expect tally_in(tab) == "7 of 10 fly a true edict"
  for name in ["Cinnabar", "Longmillet", "Goldreed"] {
    expect belief_of(tab, name) == "It believes 36 false tiles."
  }
}

test "three routes outvote a forger of a purple edict, and a smudge makes no bad copy of it" {
  set_time_limit(1200s)
  tab = send_purple()
  toggle(tab, "Green Drum House", :forgery)
  pass_time(tab, 1m)
  expect tally_in(tab) == "10 of 10 fly a true edict"
  for name in ["Bellwater", "Oxbow"] {
    expect belief_of(tab, name) == "It flies the exact edict, in spite of 1 bad copy."
  }

  for _ in 0..2 { toggle(tab, "Green Drum House", :smudge) }
  pass_time(tab, 1m)
  expect tab.is_visible("1 of 5 faulty")
  for name in ["Bellwater", "Oxbow"] { expect belief_of(tab, name) == "It flies the exact edict." }
}

test "a smudge only harms the half of an edict that isn't purple" {
  set_time_limit(1200s)
  tab = send_purple(steps_for("####gggg ".repeat(8)))
  for pass in ["Thunder Pass", "Goose Pass"] { toggle(tab, pass, :smudge) }
  pass_time(tab, 1m)
  expect belief_of(tab, "Longmillet") == "It believes 7 false tiles."
  expect belief_of(tab, "Peachgate") == "The copies disagree, which leaves 16 tiles bare."
}

test "a forger does no harm to an edict of his own skull" {
  set_time_limit(1200s)
  tab = send_purple(
    steps_for("##iiii## #iiiiii# #kkiikk# #kkiikk# #iikkii# ##iiii## ##ikik## ########")
  )
  toggle(tab, "Thunder Pass", :forgery)
  pass_time(tab, 1m)
  expect tab.is_visible("1 of 5 faulty") and tally_in(tab) == "10 of 10 fly a true edict"
}

// ## In the picture

test "an all-purple edict stains no land, until a forger changes it" {
  set_time_limit(1200s)
  tab = open_undrawn()
  atlas = World(1).empire.atlas
  for step in ["Let the fox do the smudging", "Lay your own edict", "ink", "Fill", "Send"] {
    tab.click(step)
  }

  skip_ahead(tab, 1m)
  for town in 0..=10 {
    expect mosaic_at(tab, atlas.places[town].flag()) == Mosaic.plain(:ink)
  }

  expect seats_where(tab, is_purple).is_empty() and seats_where(tab, is_gray).is_empty()

  click_on(tab, atlas.at(great_pass))
  skip_ahead(tab, 2s)
  expect is_purple(color_at(tab, atlas.at(great_pass) + vec2(0, 15)))

  tab.click("Forge")
  for _ in 0..2 { click_on(tab, atlas.at(great_pass)) }
  skip_ahead(tab, 16s)
  expect seats_where(tab, is_purple) == [1, 2, 3]
  skull = edicts.fault_of(great_pass, :forgery).marks
  for seat in 1..=3 {
    for tile, glaze in mosaic_at(tab, atlas.places[seat].flag()).tiles {
      expect skull[tile] == glaze
    }
  }
}

test "riders under a true purple banner wear red, even past a smudged house" {
  set_time_limit(1200s)
  tab = open_undrawn()
  var world = World(1)
  atlas = world.empire.atlas

  // This world keeps step with the page's. After four frames, no edict is due just on a later one.
  wait(20ms)
  world.step(4.0 / 60.0)
  for step in ["Pause", "Lay your own edict", "ink", "Fill", "Send"] { tab.click(step) }
  world.empire.decree(Mosaic.plain(:ink))

  // Play starts on a whole second, so that there are 80 whole frames.
  pass_time(tab, 930ms)
  tab.click("Play")
  wait(20s)
  for _ in 0..80 { world.step(0.25) }
  tab.click("Pause")
  tab.resize(1328, 720, pixel_ratio: 2.0)  // A robe is only three pixels wide.
  skip_ahead(tab, 0s)

  in_the_open = horsemen_in_the_open(world.empire)
    .filter(horseman => atlas.places[..11].all(town => (town.flag() - horseman.at).length() > 70))
  for horseman in in_the_open {
    robe = vec2(0.5 * horseman.facing, -11.5 - sin(horseman.stride) * 0.9)
    expect is_red(color_at(tab, horseman.at + robe * horseman.scale))
    expect glaze_at(tab, horseman.middle_of_banner()) == :ink
  }

  expect in_the_open.size >= 4 and world.empire.mischief.has(great_pass)
  expect in_the_open.any(horseman => horseman.at.x < atlas.at(great_pass).x)
}
