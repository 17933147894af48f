// These tests take the GPU away from the page.
import test_tabs { open_tab }
import ./testing/hands { click_on }
import ./testing/pixels { color_at, is_purple }
import ./testing/tabs { open_world, skip_ahead }

with test_tabs

test "the player's work outlasts a lost GPU" {
  set_time_limit(1200s)
  tab = open_world()
  house = World(1).empire.atlas.at(60)
  click_on(tab, house)
  tab.lose_gpu(missing_for: 1s)
  skip_ahead(tab, 5s)
  expect is_purple(color_at(tab, house + vec2(0, 15)))
}

test "a browser with no GPU is told so" {
  expect open_tab("/").is_visible("This page needs WebGPU.")
}
