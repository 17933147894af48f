// These tests watch a road in the picture as it's dragged, built and torn up.
import test_tabs { BrowserTab, TestColor, css, wait }
import ../court/world { World }
import ../testing/empires { site_named, spot_of }
import ../testing/hands { mouse, point_to, sketch_road }
import ../testing/pixels { color_at, is_gold, is_paving, is_red }
import ../testing/readings { hint_in }
import ../testing/tabs { open_world, skip_ahead }

with test_tabs

fn colors_along(tab: BrowserTab, course: Course) -> List<TestColor> {
  List.filled_by(9, step => color_at(tab, course.point(0.42 + F32(step) * 0.02)))
}

test "a drag sketches a road over the mountains, builds it, and tears it up" {
  set_time_limit(1200s)
  tab = open_world()
  empire = World(1).empire
  (atlas, stone) = (empire.atlas, empire.network.stone)
  trail =
    atlas.trails.first_where(one => atlas.crosses_mountains(one.a, one.b)) else panic("no trail")
  course = Course.between(atlas, trail.a, trail.b)
  expect colors_along(tab, course).count(color => is_paving(color) or is_gold(color)) == 0

  sketch_road(tab, course.from, course.to)
  expect colors_along(tab, course).count(is_gold) >= 4
  expect hint_in(tab) == "Let go to build this road, for {trail.cost} stone."
  mouse.lift(tab)
  tab.click("Pause")
  skip_ahead(tab, 5s)
  expect colors_along(tab, course).count(is_paving) >= 7
  expect tab.texts(css(".stock")) == ["1 of 5 faulty", "{stone - trail.cost} in store"]

  sketch_road(tab, course.to, course.from)
  expect colors_along(tab, course).count(is_red) >= 4
  mouse.lift(tab)
  wait(300ms)
  expect colors_along(tab, course).count(is_paving) == 0
  expect tab.texts(css(".stone")) == ["{stone} in store"]
}

test "the cursor's drag stays in the picture when the mouse takes the hint, until that drags too" {
  set_time_limit(1200s)
  (tab, atlas) = (open_world(), World(1).empire.atlas)
  road = Course.between(atlas, 0, site_named(atlas, "Gray Drum House"))
  tab.set_gpu_drawing(false)
  tab.click("Pause")
  tab.press_in("Cinnabar", "shift+tab")
  for key in ["r", "right"] { tab.press(key) }
  point_to(tab, spot_of(atlas, "Thunder Pass"))
  skip_ahead(tab, 0s)
  expect hint_in(tab).starts_with("Thunder Pass") and colors_along(tab, road).count(is_red) >= 4

  sketch_road(tab, spot_of(atlas, "Thunder Pass"), spot_of(atlas, "Old Ox House"))
  wait(300ms)
  expect colors_along(tab, road).count(is_red) == 0
}
