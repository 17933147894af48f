// Day and night. The light that falls on each point is worked out in a small picture of its own,
// which the land is then multiplied by.
import math { tau }
import shading { Quad, Rgb, Rgba, Vec2, cos, rgb, sin, smoothstep, vec2, white }
import ./brush { Easel, Figure }
import ./buildings { Building }
import ./riders { Horseman }

const day_seconds = 180.0

// A world opens in the morning.
const first_noon = 45.0

const dusk = rgb(1, 0.74, 0.66)
const moonlight = rgb(0.09, 0.18, 0.56)
const flame = rgb(1.15, 0.78, 0.36)
const ghost_light = rgb(0.95, 0.5, 1.3)

// It's 1 at noon and -1 at midnight.
fn sun_height(time: F64) -> F32 {
  cos(F32((time - first_noon) % day_seconds / day_seconds) * tau)
}

// From 0 by day to 1 in the middle of the night, which is the shorter of the two.
pub fn darkness(time: F64) -> F32 { smoothstep(-0.3, -0.75, sun_height(time)) }

pub fn daylight(time: F64) -> Rgb {
  white.mix(dusk, smoothstep(0.1, -0.4, sun_height(time))).mix(moonlight, darkness(time))
}

pub data Lantern { at: Vec2, reach: F32, color: Rgb, strength: F32 }

// Each building and each rider has one. It burns purple where the edict is being spoiled.
pub fn lanterns(buildings: [Building], horsemen: [Horseman], strength: F32) -> List<Lantern> {
  var lit = buildings.map(building => {
    reach: F32 = match building.style {
      :palace => 170
      :town => 110
      :house | :gatehouse => 52
    }

    Lantern {
      at: building.at - vec2(0, 3),
      reach,
      color: flame.mix(ghost_light, building.ink),
      strength,
    }
  })

  for horseman in horsemen {
    color = if horseman.is_true { flame.mix(white, 0.5) } else { ghost_light }
    lit.push(Lantern { at: horseman.at - vec2(0, 18), reach: 50 * horseman.scale, color, strength })
  }

  lit
}

pub Lantern is Figure {
  fn quad(self) -> Quad { Quad.square(@at, @reach) }

  fn color_at(self, on_map: Vec2, easel: Easel) -> Rgba {
    flicker = 0.96 + sin(easel.time * 7 + @at.x * 0.1) * 0.04
    @color.opaque() * (smoothstep(@reach, 0, (on_map - @at).length()).powi(2) * @strength * flicker)
  }
}
