import test_tabs { BrowserTab, css, open_tab }

with test_tabs

fn color_of(tab: BrowserTab, swatch: Str) -> Text? { tab.attribute(swatch, "style") }

test "a half-laid edict is still there after Escape" {
  tab = open_tab("/")
  for step in ["Lay your own edict", "jade", "Row 1, column 1"] { tab.click(step) }
  tab.press("escape")
  tab.click("Lay your own edict")
  expect color_of(tab, "Row 1, column 1") == color_of(tab, "jade")
}
