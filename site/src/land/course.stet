// The winding line that a road takes between two sites.
import math { pi }
import shading { Quad, Vec2, cos, random, saturate, sin, sqrt }
import ../rules/network { Site }
import ./atlas { Atlas }

// It strays from the straight line by one bow and one S, whose sizes these are.
pub data Course { from: Vec2, to: Vec2, bow: F32 = 0, wiggle: F32 = 0 }

// It's the same line whichever end it's followed from.
pub fn Course.between(atlas: Atlas, start: Site, end: Site) -> Course {
  seed = min(start, end) * 211 + max(start, end)
  bow = (random(seed) - 0.5) * 20
  Course {
    from: atlas.at(start),
    to: atlas.at(end),
    bow: if start < end { bow } else { -bow },
    wiggle: (random(seed + 50_000) - 0.5) * 11,
  }
}

pub fn Course.length(self) -> F32 { max((@to - @from).length(), 0.01) }

fn Course.forward(self) -> Vec2 { (@to - @from) / @length() }

fn Course.stray(self, progress: F32) -> F32 {
  @bow * sin(progress * pi) + @wiggle * sin(progress * 2 * pi)
}

// `progress` runs from 0 at one end to 1 at the other.
pub fn Course.point(self, progress: F32) -> Vec2 {
  @from.mix(@to, progress) + @forward().perpendicular() * @stray(progress)
}

// How far along the course a point is, and how far from it.
pub fn Course.locate(self, at: Vec2) -> (F32, F32) {
  along = (at - @from).dot(@forward())
  progress = saturate(along / @length())
  slope = (@bow * cos(progress * pi) + 2 * @wiggle * cos(progress * 2 * pi)) * pi / @length()
  aside =
    ((at - @from).dot(@forward().perpendicular()) - @stray(progress)) / sqrt(1 + slope * slope)
  (along, sqrt(aside * aside + (along - progress * @length()).powi(2)))
}

pub fn Course.quad(self, margin: F32) -> Quad {
  Quad.stroke(@from, @to, margin + @bow.abs() + @wiggle.abs())
}
