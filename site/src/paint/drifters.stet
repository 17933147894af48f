// Things that only drift about: mist on the mountains and junks at sea. The time alone says where
// each one is.
import shading { Quad, Rgba, Vec2, cos, modulo, random, sin, smoothstep, vec2 }
import ../land/terrain { Terrain }
import ./brush { Easel, Figure, mottle, stroke }
import ./palette

pub data Mist { center: Vec2, size: Vec2 }

// Each bank blows across the map, and starts again once it's well out of sight.
pub fn mists(time: F64) -> List<Mist> {
  List.filled_by(16, bank => {
    x = modulo(random(bank) * 2800 + F32(time) * (4 + random(bank + 20) * 5), 2800) - 700
    Mist {
      center: vec2(x, F32(bank) * 72 - 40),
      size: vec2(190, 34) * (0.8 + random(bank + 40) * 0.7),
    }
  })
}

pub Mist is Figure {
  fn quad(self) -> Quad { Quad.rectangle(@center, @size * 2, 0) }

  fn color_at(self, on_map: Vec2, easel: Easel) -> Rgba {
    at = on_map - @center
    wisps = mottle(at / vec2(90, 20) + vec2(easel.time * 0.03, @center.y))
    thickness = smoothstep(1, 0.1, (at / @size).length()) * smoothstep(0.25, 0.7, wisps)
    palette.mist.opaque() * (thickness * 0.62)
  }
}

// `facing` is 1 for right and -1 for left, and is between the two while she comes about.
pub data Junk { at: Vec2, facing: F32 }

// They sail to and fro along the coast, each at her own distance from it.
pub fn junks(land: Terrain, time: F64) -> List<Junk> {
  List.filled_by(3, boat => {
    phase = F32(time) * (0.03 + F32(boat) * 0.007) + F32(boat) * 2.1
    heading = smoothstep(-0.06, 0.06, cos(phase)) * 2 - 1
    Junk {
      at: land.at_sea(sin(phase) * 0.27, 85 + F32(boat) * 32),
      facing: if land.is_mirrored { -heading } else { heading },
    }
  })
}

pub Junk is Figure {
  fn quad(self) -> Quad { Quad.square(@at - vec2(0, 12), 32) }

  fn color_at(self, on_map: Vec2, easel: Easel) -> Rgba {
    var brush = easel.brush()
    width = if @facing < 0 { min(@facing, -0.2) } else { max(@facing, 0.2) }
    level = (on_map - @at) / vec2(width, 1)
    at = level + vec2(0, level.x * sin(easel.time * 1.2 + @at.y * 0.1) * 0.06)
    brush.fill(
      stroke(level, vec2(-27, 4), vec2(13, 4), 1.2),
      palette.mist,
      smoothstep(-28, 0, level.x) * 0.8,
    )
    brush.shape(
      sail(at - vec2(3, -5), 25),
      palette.cinnabar * (1 + sin(at.y * 1.5 + at.x * 0.3) * 0.25),
    )
    brush.shape(sail(at - vec2(-11, -6), 15), palette.gilt * (0.85 + sin(at.y * 1.5) * 0.2))
    deck = -2 - at.x * at.x * 0.012
    brush.shape(max(max(deck - at.y, at.y - 3.5), at.x.abs() + at.y * 0.9 - 14), palette.timber)
    brush.paint
  }
}

// A sail that bellies forward from a mast whose foot is at (0, 0).
fn sail(at: Vec2, height: F32) -> F32 {
  up = -at.y / height
  belly = height * (0.3 + up * 0.45 - up * up * 0.65)
  max(max(at.x - belly, -at.x - height * 0.18), max(at.y, -at.y - height))
}
