import test_tabs { css, open_tab }

with test_tabs

test "the player is asked before a new empire replaces the roads that they've built" {
  tab = open_tab("/")
  tab.click(css("button.primary"))
  built = tab.texts(css(".province h2, .stone, .tally"))
  tab.click("New empire")
  expect tab.texts(css(".province h2, .stone, .tally")) == built
  tab.click("Keep this one")
  expect tab.texts(css(".province h2, .stone, .tally")) == built

  tab.click("New empire")
  tab.click("Found a new one")
  founded = tab.texts(css(".province h2, .stone, .tally"))
  expect founded != built

  // Nothing has been built in this one.
  tab.click("New empire")
  expect tab.texts(css(".province h2, .stone, .tally")) != founded
}
