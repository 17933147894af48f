// These tests press a dialog's buttons twice, and look at what was behind them.
import test_tabs { BrowserTab, css, wait }
import ./court/world { World }
import ./land/sites { great_pass }
import ./lots { Lots }
import ./viewer { click_at, click_on, hiding_in, middle_of, open_paused }

with test_tabs

test "a double click on Accuse leaves the hunt's end on show, and a later click still smudges"
    with Lots = hiding_in("Silver Bell House") {
  set_time_limit(1200s)
  tab = open_paused(1920, 1080)
  for step in ["Hunt a hidden scribe", "Thunder Pass"] { tab.click(step) }
  wait(1s)
  if each(true, false) {
    tab.double_click("Accuse")
  } else {
    button = middle_of(tab.bounding_box("Accuse"))
    click_at(tab, button)
    wait(120ms)
    click_at(tab, button)
  }

  expect tab.texts(css(".province h2, .faulty, .score, .outcome")) == [
    "Longmillet",
    "0 of 5 faulty",
    "Caught 0 of 1",
    "He escaped. The scribe was in Silver Bell House.",
  ]

  wait(1s)
  click_on(tab, World(1).empire.atlas.at(great_pass))
  expect tab.texts(css(".faulty, .bottleneck [aria-pressed=true]"))
    == ["Thunder Pass", "1 of 5 faulty"]
}

fn double_click_in(tab: BrowserTab, opener: Str, button: Str) {
  tab.click(opener)
  wait(1s)
  tab.double_click(button)
  wait(1s)
}

test "a double click that closes the workshop, or keeps a hunt going, does nothing to the map" {
  set_time_limit(1200s)
  tab = open_paused(1328, 720)
  double_click_in(tab, "Lay your own edict", "Send")
  expect tab.texts(css("h2, .faulty")) == ["“Do as I say”", "Longmillet", "0 of 5 faulty"]
  double_click_in(tab, "Lay your own edict", "Leave it to the emperor")
  expect tab.texts(css(".province h2, .faulty")) == ["Longmillet", "0 of 5 faulty"]

  tab.click("Hunt a hidden scribe")
  double_click_in(tab, "Thunder Pass", "Keep hunting")
  expect tab.texts(css(".province h2, .count, dialog")) == ["Longmillet", "43 suspects"]
}
