// These tests press a dialog's buttons twice, and look at what was behind them.
import shading { vec2 }
import test_tabs { BrowserTab, css, wait }
import ../court/world { World }
import ../land/sites { great_pass }
import ../lots { Lots, falling_on }
import ../testing/hands { click_on, finger, mouse }
import ../testing/places { middle_of }
import ../testing/tabs { open_paused }

with test_tabs

test "a double click on Accuse leaves the hunt's end on show, and a later click still smudges"
    with Lots = falling_on("Silver Bell House") {
  set_time_limit(1200s)
  tab = open_paused(1920, 1080)
  for step in ["Hunt a hidden scribe", "Thunder Pass"] { tab.click(step) }
  wait(1s)
  if each(true, false) {
    tab.double_click("Accuse")
  } else {
    button = middle_of(tab.bounding_box("Accuse"))
    tab.click("Accuse")
    wait(120ms)
    mouse.press(tab, button)
  }

  expect tab.texts(css(".province h2, .faulty, .score, .outcome")) == [
    "Longmillet",
    "0 of 5 faulty",
    "Caught 0 of 1",
    "He escaped. The scribe was in Silver Bell House.",
  ]

  wait(1s)
  click_on(tab, World(1).empire.atlas.at(great_pass))
  expect tab.texts(css(".faulty, .bottleneck [aria-pressed=true]"))
    == ["Thunder Pass", "1 of 5 faulty"]
}

fn double_click_in(tab: BrowserTab, opener: Str, button: Str) {
  tab.click(opener)
  wait(1s)
  tab.double_click(button)
  wait(1s)
}

test "a double click that closes the workshop, or keeps a hunt going, does nothing to the map" {
  set_time_limit(1200s)
  tab = open_paused(1328, 720)
  double_click_in(tab, "Lay your own edict", "Send")
  expect tab.texts(css("h2, .faulty")) == ["“Do as I say”", "Longmillet", "0 of 5 faulty"]
  double_click_in(tab, "Lay your own edict", "Leave it to the emperor")
  expect tab.texts(css(".province h2, .faulty")) == ["Longmillet", "0 of 5 faulty"]

  tab.click("Hunt a hidden scribe")
  double_click_in(tab, "Thunder Pass", "Keep hunting")
  expect tab.texts(css(".province h2, .count, dialog")) == ["Longmillet", "43 suspects"]
}

// Each button that closes a dialog, after the steps that open it.
const ways_out: List<(List<Text>, Text)> = [
  (["Lay your own edict"], "Send"),
  (["Lay your own edict"], "Leave it to the emperor"),
  (["Hunt a hidden scribe", "Thunder Pass"], "Keep hunting"),
  (["New empire"], "Keep this one"),
  (["Thunder Pass"], "Accuse"),
  (["Hunt a hidden scribe", "New empire"], "Found a new one"),
]

// In the smaller windows some of the buttons lie over the panel's own.
test "whatever is behind a button that closes a dialog, a second press changes nothing" {
  set_time_limit(1200s)
  (width, height, hand) =
    each((1328, 720, mouse), (844, 390, mouse), (844, 390, finger), (390, 800, finger))
  tab = open_paused(width, height)
  for (steps, button) in ways_out {
    for step in steps {
      tab.click(step)
      wait(1s)
    }

    tab.focus(button)  // In a low window, that scrolls to it.
    middle = middle_of(tab.bounding_box(button))
    hand.press_button(tab, button)
    after_one = (tab.screen(), tab.texts(css(":focus")))
    expect tab.count(css("dialog")) == 0

    // No hand is quite steady.
    wait(400ms)
    hand.press(tab, middle + (if hand == mouse { vec2(2, -1) } else { vec2(12, -8) }), on: "main")
    wait(1s)
    expect (tab.screen(), tab.texts(css(":focus"))) == after_one
  }
}

test "a press that comes a second later, or at once but elsewhere, is a press of its own" {
  set_time_limit(1200s)
  (tab, hand) = (open_paused(1328, 720), each(mouse, finger))
  tab.click("Lay your own edict")
  wait(1s)
  button = middle_of(tab.bounding_box("Send"))
  hand.press_button(tab, "Send")
  wait(1s)
  hand.press(tab, button)
  expect tab.texts(css(".province h2")) == ["Eastwind"]

  tab.click("Lay your own edict")
  wait(1s)
  hand.press_button(tab, "Send")
  hand.press(tab, middle_of(tab.bounding_box("Tealeaf")))
  expect tab.texts(css(".province h2")) == ["Tealeaf"]
}
