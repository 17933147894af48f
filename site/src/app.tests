// These tests open the page on a GPU, and look for each kind of thing in the picture.
import shading { Vec2 }
import test_tabs { BrowserTab, TestColor, css, open_blank_tab, open_tab, wait }
import ./land/course { Course }
import ./land/sites { Place }
import ./land/terrain { Terrain }
import ./paint/scenery

with test_tabs

fn open_world() -> BrowserTab {
  tab = open_blank_tab()
  tab.add_gpu()
  tab.resize(1120, 800)
  tab.visit("/")
  wait(50ms)
  tab
}

fn on_canvas(tab: BrowserTab, on_map: Vec2) -> (F64, F64) {
  box = tab.bounding_box(css("canvas"))
  at = Lens { canvas_size: vec2(F32(box.width), F32(box.height)) }.to_canvas(on_map)
  (at.x, at.y)
}

fn color_at(tab: BrowserTab, on_map: Vec2) -> TestColor {
  (x, y) = on_canvas(tab, on_map)
  tab.color_at(css("canvas"), x, y)
}

fn is_water(color: TestColor) -> Bool { color.b > color.r + 15 and color.g > color.r + 15 }

fn river_at(land: Terrain, y: F32) -> Vec2 { vec2(-land.across_river(vec2(0, y)), y) }

test "the sea and the river are painted where the terrain has them" {
  set_time_limit(180s)
  tab = open_world()
  land = founding.found(1).0.terrain
  expect is_water(color_at(tab, vec2(1150, 960))) and is_water(color_at(tab, river_at(land, 20)))
  expect not is_water(color_at(tab, river_at(land, 20) + vec2(25, 0)))
}

fn is_paving(color: TestColor) -> Bool { color.r > 235 and color.g > 220 and color.b > 190 }

fn is_slate(color: TestColor) -> Bool {
  color.r < 90 and color.b > color.r + 15 and color.g > color.r
}

fn is_red(color: TestColor) -> Bool { color.r > 170 and color.g < 95 and color.b < 70 }

fn is_gold(color: TestColor) -> Bool { color.r > 210 and 150 < color.g < 215 and color.b < 90 }

fn roof_of(place: Place) -> Vec2 {
  place.at - vec2(0, match place.kind {
    :house => if place.is_pass { 15 } else { 5 }
    :seat => 15
    :capital => 16
  })
}

test "each site has its own kind of roof, and each road is paved" {
  set_time_limit(180s)
  tab = open_world()
  (atlas, network) = founding.found(1)
  expect is_gold(color_at(tab, roof_of(atlas.places[0])))
  expect is_red(color_at(tab, roof_of(atlas.places[4])))
  expect is_slate(color_at(tab, roof_of(atlas.places[11])))
  expect is_slate(color_at(tab, roof_of(atlas.places[60])))
  for road in network.roads[..8] {
    if atlas.crosses_river(road.a, road.b) { continue }
    expect is_paving(color_at(tab, Course.between(atlas, road.a, road.b).point(0.5)))
  }
}

test "mountains and trees stand where they were planted" {
  set_time_limit(180s)
  tab = open_world()
  (atlas, network) = founding.found(1)
  shown = scenery.clear_for(scenery.plant(atlas), atlas, network.roads)
    .filter(feature => 50 < feature.foot.x < 1350 and 150 < feature.foot.y < 950)
  peak =
    shown.last_where(feature => feature.kind == :peak and feature.size.y > 80) else panic("no peak")
  rock = color_at(tab, peak.foot - vec2(0, peak.size.y * 0.7))
  expect rock.b > rock.r + 50

  tree = shown.last_where(feature => feature.kind == :blossom) else panic("no blossom")
  petals = color_at(tab, tree.foot - vec2(0, tree.size.y * 0.65))
  expect petals.r > petals.g + 40 and petals.b > petals.g
}

test "a browser with no GPU is told so" {
  expect open_tab("/").is_visible("This page needs WebGPU.")
}
