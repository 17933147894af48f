// The lie of the land: two mountain ranges, a river and the sea. These are formulas, so the code
// that places a house and the shader that paints the ground agree about where the water is.
import shading { Vec2, direction, noise, random, sin, vec2 }

// Every site is inside this rectangle, whose top left corner is (0, 0).
pub const map_size: Vec2 = vec2(1400, 1000)

// The ranges cut the land into three regions. The `marches` have one pass, and the `highlands` two.
pub type Region = heartland | marches | highlands

// Each range is a wavy arc of a circle, with its region inside.
data Range { center: Vec2, radius: F32 }

const great_range = Range { center: vec2(-900, 470), radius: 1290 }
const lesser_range = Range { center: vec2(1430, -30), radius: 570 }

const sea_center = vec2(1170, 1640)
const sea_radius: F32 = 835

// Every empire has the same outline. It's bent by the noise at `offset`, and may be mirrored.
pub data Terrain { offset: Vec2, is_mirrored: Bool }

pub fn Terrain.new(seed: Int) -> Terrain {
  Terrain {
    offset: vec2(random(seed *% 2), random(seed *% 2 +% 1)) * 200,
    is_mirrored: seed % 2 == 0,
  }
}

// Converts a point of the outline to a point of the map, or back again.
pub fn Terrain.mirror(self, at: Vec2) -> Vec2 {
  if @is_mirrored { vec2(map_size.x - at.x, at.y) } else { at }
}

fn Terrain.wobble(self, at: Vec2, wavelength: F32) -> F32 { noise(at / wavelength + @offset) - 0.5 }

fn Terrain.beyond(self, range: Range, at: Vec2) -> F32 {
  range.radius - (@mirror(at) - range.center).length() + @wobble(at, 280) * 70
}

pub fn Terrain.region(self, at: Vec2) -> Region {
  if @beyond(great_range, at) > 0 { return :marches }
  if @beyond(lesser_range, at) > 0 { :highlands } else { :heartland }
}

// Borders are measured from here in place of the point itself, so that they meander.
pub fn meander(at: Vec2) -> Vec2 { at + (vec2(noise(at / 75), noise(at / 75 + 40)) - 0.5) * 46 }

pub fn Terrain.distance_to_ridge(self, at: Vec2) -> F32 {
  min(@beyond(great_range, at).abs(), @beyond(lesser_range, at).abs())
}

// It's negative at sea.
pub fn Terrain.distance_to_coast(self, at: Vec2) -> F32 {
  (@mirror(at) - sea_center).length() - sea_radius + @wobble(at, 170) * 85 + @wobble(at, 50) * 22
}

// A point about this far offshore, at an angle along the coast from its middle.
pub fn Terrain.at_sea(self, angle: F32, offshore: F32) -> Vec2 {
  @mirror(sea_center + vec2(0, offshore - sea_radius).rotate(direction(angle)))
}

// How far a point is to one side of the middle of the river. It's negative on the other side.
pub fn Terrain.across_river(self, at: Vec2) -> F32 {
  bends = sin(at.y / 74 + @offset.x) * 26 + sin(at.y / 37 + @offset.y) * 9
  @mirror(at).x - (625 + (at.y - 300).powi(2) * 0.0003 + bends)
}

// The pass into the marches comes first.
pub fn Terrain.passes(self) -> [Vec2; 3] {
  [
    @on_ridge(great_range, @wobble(Vec2.zero(), 1) * 0.12),
    @on_ridge(lesser_range, 2.02),
    @on_ridge(lesser_range, 2.62),
  ]
}

fn Terrain.on_ridge(self, range: Range, angle: F32) -> Vec2 {
  var reach = range.radius
  for _ in 0..8 {
    reach += @beyond(range, @mirror(range.center + direction(angle) * reach))
  }

  @mirror(range.center + direction(angle) * reach)
}
