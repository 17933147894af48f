// Helpers that read colors from the picture that the GPU has painted.
import shading { Vec2, direction, vec2 }
import test_tabs { BrowserTab, TestColor, css }
import ../court/empire { Empire }
import ../court/rings { Strength }
import ../court/world { World }
import ../paint/marks
import ../paint/riders { Horseman }
import ../paint/tiles
import ../rules/mosaic { Glaze, Mosaic, side }
import ../spots
import ./empires { spot_of }
import ./places { on_canvas }

pub fn color_at(tab: BrowserTab, on_map: Vec2) -> TestColor {
  at = on_canvas(tab, on_map)
  tab.color_at(css("canvas"), at.x, at.y)
}

// The glaze whose color is nearest to what's painted there.
pub fn glaze_at(tab: BrowserTab, on_map: Vec2) -> Glaze {
  seen = color_at(tab, on_map)
  Glaze.all.min_by(glaze => difference(seen, tiles.color_code(glaze)))
    else panic("there are no glazes")
}

fn difference(color: TestColor, code: Int) -> Int {
  ((code >> 16) - color.r).abs()
    + (((code >> 8) & 255) - color.g).abs()
    + ((code & 255) - color.b).abs()
}

// Reads a whole mosaic back from the picture.
pub fn mosaic_at(tab: BrowserTab, center: Vec2, width: F32 = 64) -> Mosaic {
  var read = Mosaic.plain(:bare)
  for tile in 0..side * side {
    from_middle = vec2(F32(tile % side), F32(tile / side)) - 3.5
    read.tiles[tile] = glaze_at(tab, center + from_middle * (width / side))
  }

  read
}

pub fn is_water(color: TestColor) -> Bool { color.b > color.r + 15 and color.g > color.r + 15 }

pub fn is_paving(color: TestColor) -> Bool { color.r > 235 and color.g > 220 and color.b > 190 }

pub fn is_slate(color: TestColor) -> Bool {
  color.r < 90 and color.b > color.r + 15 and color.g > color.r
}

pub fn is_red(color: TestColor) -> Bool { color.r > 170 and color.g < 95 and color.b < 70 }

pub fn is_dark_red(color: TestColor) -> Bool {
  100 < color.r < 160 and color.g < 70 and color.b < 70
}

pub fn is_orange(color: TestColor) -> Bool {
  color.r > 210 and 100 < color.g < 145 and color.b < 70
}

pub fn is_gold(color: TestColor) -> Bool { color.r > 210 and 150 < color.g < 215 and color.b < 90 }

pub fn is_purple(color: TestColor) -> Bool { color.b > color.g + 25 and color.r > color.g + 15 }

pub fn is_gray(color: TestColor) -> Bool {
  (color.r - color.b).abs() < 22 and (color.r - color.g).abs() < 12
}

// Which of the three routes' colors this is, if it's any.
pub fn route_color(color: TestColor) -> Size? {
  marks.route_color_codes.find_where(code => difference(color, code) < 30)
}

// ## Things in the picture

// The riders who are near the middle of a road, where no building hides them.
pub fn horsemen_in_the_open(empire: Empire) -> List<Horseman> {
  empire.riders()
    .filter(rider => 0.3 < rider.progress < 0.7)
    .map(rider => Horseman.of(rider, empire.atlas))
}

// The colors at 24 points on a house's ring.
pub fn colors_round(tab: BrowserTab, house: Vec2) -> List<TestColor> {
  List
    .filled_by(24, turn => house - vec2(0, 5) + direction(F32(turn) * 0.26) * spots.ring_radius)
    .map(at => color_at(tab, at))
}

// The ring that's painted round a house of the first empire: all red, dark red, or dashed.
pub fn ring_round(tab: BrowserTab, name: Str) -> Strength? {
  atlas = World(1).empire.atlas
  colors = colors_round(tab, spot_of(atlas, name))
  if colors.all(is_red) { return :bold }
  if colors.count(is_dark_red) >= 18 { return :middling }
  if colors.count(is_red) >= 7 { :faint } else { none }
}
