// Helpers for tests that open the page on a GPU and look at its picture.
import shading { Vec2, vec2 }
import test_tabs { BoundingBox, BrowserTab, TestColor, css, open_blank_tab, wait }
import ./court/empire { Empire }
import ./land/atlas { Atlas }
import ./lens { Lens }
import ./lots { Lots }
import ./paint/marks
import ./paint/tiles
import ./rules/mosaic { Glaze, Mosaic, side }
import ./rules/network { Site }

// The canvas is 1008 by 720, with the hint below it.
pub fn open_world() -> BrowserTab {
  tab = open_blank_tab()
  tab.add_gpu()
  tab.resize(1328, 761)
  tab.visit("/")
  wait(50ms)
  tab
}

// A page with nothing drawn, which is much quicker.
pub fn open_undrawn(has_touch_screen: Bool = false) -> BrowserTab {
  tab = open_blank_tab()
  tab.add_gpu()
  if has_touch_screen { tab.add_touch_screen() }
  tab.resize(1328, 720)
  tab.set_gpu_drawing(false)
  tab.visit("/")
  wait(50ms)
  tab
}

// A paused page with a touch screen and no fox, in a window of this size.
pub fn open_paused(width: Int, height: Int) -> BrowserTab {
  tab = open_undrawn(has_touch_screen: true)
  tab.click("Pause")
  tab.click("Let the fox do the smudging")
  tab.resize(width, height)
  pass_time(tab, 1s)
  tab
}

pub fn middle_of(box: BoundingBox) -> (F64, F64) {
  (box.x + box.width / 2.0, box.y + box.height / 2.0)
}

// These two press a point of the window, whatever is there.
pub fn tap_at(tab: BrowserTab, at: (F64, F64)) {
  tab.finger_down(css("main"), at.0, at.1)
  tab.finger_up()
}

pub fn click_at(tab: BrowserTab, at: (F64, F64)) {
  tab.point_at(css("main"), at.0, at.1)
  tab.pointer_down()
  tab.pointer_up()
}

pub fn on_canvas(tab: BrowserTab, on_map: Vec2) -> (F64, F64) {
  box = tab.bounding_box(css("canvas"))
  at = Lens { canvas_size: vec2(F32(box.width), F32(box.height)) }.to_canvas(on_map)
  (at.x, at.y)
}

// The page's lens, however the map has moved, going by where two of the names are.
pub fn lens_of(tab: BrowserTab, atlas: Atlas) -> Lens {
  (box, names) = (tab.bounding_box(css("canvas")), tab.bounding_boxes(css(".label")))
  var lens = Lens { canvas_size: vec2(F32(box.width), F32(box.height)) }
  lens.zoom = F32(names[2].y - names[0].y) / (atlas.at(3).y - atlas.at(1).y) / lens.scale()
  first_name = vec2(F32(middle_of(names[0]).0), F32(names[0].y))
  lens.center += atlas.at(1) + vec2(0, 15) - lens.to_map(first_name)
  lens
}

pub fn color_at(tab: BrowserTab, on_map: Vec2) -> TestColor {
  (x, y) = on_canvas(tab, on_map)
  tab.color_at(css("canvas"), x, y)
}

// The glaze whose color is nearest to what's painted there.
pub fn glaze_at(tab: BrowserTab, on_map: Vec2) -> Glaze {
  seen = color_at(tab, on_map)
  Glaze.all.min_by(glaze => difference(seen, tiles.color_code(glaze)))
    else panic("there are no glazes")
}

fn difference(color: TestColor, code: Int) -> Int {
  ((code >> 16) - color.r).abs()
    + (((code >> 8) & 255) - color.g).abs()
    + ((code & 255) - color.b).abs()
}

// Reads a whole mosaic back from the picture.
pub fn mosaic_at(tab: BrowserTab, center: Vec2, width: F32 = 64) -> Mosaic {
  var read = Mosaic.plain(:bare)
  for tile in 0..side * side {
    from_middle = vec2(F32(tile % side), F32(tile / side)) - 3.5
    read.tiles[tile] = glaze_at(tab, center + from_middle * (width / side))
  }

  read
}

pub fn is_water(color: TestColor) -> Bool { color.b > color.r + 15 and color.g > color.r + 15 }

pub fn is_paving(color: TestColor) -> Bool { color.r > 235 and color.g > 220 and color.b > 190 }

pub fn is_slate(color: TestColor) -> Bool {
  color.r < 90 and color.b > color.r + 15 and color.g > color.r
}

pub fn is_red(color: TestColor) -> Bool { color.r > 170 and color.g < 95 and color.b < 70 }

pub fn is_dark_red(color: TestColor) -> Bool {
  100 < color.r < 160 and color.g < 70 and color.b < 70
}

pub fn is_orange(color: TestColor) -> Bool {
  color.r > 210 and 100 < color.g < 145 and color.b < 70
}

pub fn is_gold(color: TestColor) -> Bool { color.r > 210 and 150 < color.g < 215 and color.b < 90 }

pub fn is_purple(color: TestColor) -> Bool { color.b > color.g + 25 and color.r > color.g + 15 }

pub fn is_gray(color: TestColor) -> Bool {
  (color.r - color.b).abs() < 22 and (color.r - color.g).abs() < 12
}

pub fn point_to(tab: BrowserTab, on_map: Vec2) {
  (x, y) = on_canvas(tab, on_map)
  tab.point_at(css("canvas"), x, y)
}

pub fn click_on(tab: BrowserTab, on_map: Vec2) {
  point_to(tab, on_map)
  tab.pointer_down()
  tab.pointer_up()
}

// Lets time pass without drawing, which is much quicker, and then draws.
pub fn skip_ahead(tab: BrowserTab, time: Duration) {
  tab.set_gpu_drawing(false)
  tab.set_frame_rate(4)
  wait(time)
  tab.set_gpu_drawing(true)
  wait(300ms)
}

// Which of the three routes' colors this is, if it's any.
pub fn route_color(color: TestColor) -> Size? {
  marks.route_color_codes.find_where(code => difference(color, code) < 30)
}

// Drags from one point to another, and keeps the button down.
pub fn drag_to(tab: BrowserTab, from: Vec2, to: Vec2) {
  point_to(tab, from)
  tab.pointer_down()
  point_to(tab, from.mix(to, 0.5))
  point_to(tab, to)
  wait(20ms)
}

pub fn site_named(atlas: Atlas, name: Str) -> Site {
  atlas.places.find_where(place => place.name == name) else panic("there's no {name}")
}

// Builds or tears up the road between two sites.
pub fn drag_between(tab: BrowserTab, atlas: Atlas, one: Str, other: Str) {
  drag_to(tab, atlas.at(site_named(atlas, one)), atlas.at(site_named(atlas, other)))
  tab.pointer_up()
}

// Lots that fall on one house of the first empire, and always give the same blot.
pub data LoadedLots { scribe: Site }

pub LoadedLots is Lots {
  fn house(self, places: [Site]) -> Site {
    if not places.has(@scribe) { panic("he wouldn't hide there") }
    @scribe
  }

  fn blot(self) -> Size { 7 }
}

pub fn hiding_in(name: Str) -> LoadedLots {
  LoadedLots { scribe: site_named(Empire(1).atlas, name) }
}

// Lets time pass in a tab that isn't drawn.
pub fn pass_time(tab: BrowserTab, time: Duration) {
  tab.set_frame_rate(4)
  wait(time)
}
