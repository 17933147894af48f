// Fireworks over every town, once each province has its three roads, and a few for a catch.
import math { tau }
import shading { Quad, Rgb, Rgba, Vec2, direction, floor, fract, random, smoothstep, sqrt, vec2 }
import ./brush { Easel, Figure, stroke }
import ./palette

const seconds_per_burst: F32 = 2.6
const rays: F32 = 18
const colors: [Rgb; _] = [palette.cinnabar, palette.gilt, palette.azurite * 2.5]

// `age` runs from 0 to 1.
pub data Burst { center: Vec2, age: F32, color: Rgb }

// The show starts at the capital and spreads from town to town. It's over after some rounds.
pub fn bursts(flags: [Vec2], seconds: F32, round_count: F32 = 5) -> List<Burst> {
  var all = List<Burst>()
  for town, flag in flags {
    rounds = seconds / seconds_per_burst - F32(town) * 0.13
    if not 0 < rounds < round_count { continue }
    seed = town * 7 + rounds.to_int_clamped()
    center = flag + direction(random(seed) * tau) * 60
    all.push(Burst { center, age: fract(rounds), color: colors[seed % colors.size] })
  }

  all
}

// Two rounds of three bursts, round the house where a scribe was caught.
pub fn for_a_catch(house: Vec2, seconds: F32) -> List<Burst> {
  bursts([house; 3], seconds, round_count: 2)
}

pub Burst is Figure {
  fn quad(self) -> Quad { Quad.square(@center, 105) }

  fn color_at(self, on_map: Vec2, easel: Easel) -> Rgba {
    var brush = easel.brush()
    at = on_map - @center - vec2(0, @age * @age * 18)
    turns = at.y.atan2(at.x + 0.001) / tau
    for shell in 0..2 {
      offset = F32(shell) * 0.5
      ray = direction((floor(turns * rays + 0.5 + offset) - offset) / rays * tau)
      radius = sqrt(@age) * (80 - F32(shell) * 34)
      spark = stroke(at, ray * radius * (0.55 + @age * 0.42), ray * radius, 2.4 - @age * 1.2)
      brush.fill(spark - 1.2, palette.plaster, smoothstep(1, 0.6, @age))
      brush.fill(spark, @color, smoothstep(1, 0.7, @age))
    }

    brush.paint
  }
}
