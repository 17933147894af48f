// The fox, trotting or sitting. She's written facing right, with her feet at (0, 0).
import shading { Quad, Rgba, Vec2, direction, sin, smoothstep, srgb, vec2 }
import ../court/empire { Empire }
import ../court/fox { Fox }
import ./brush { Brush, Easel, Figure, disc, stroke }
import ./palette

const fur = srgb(0xf07a1c)
const scale: F32 = 1.8

// `facing` is 1 for right and -1 for left.
pub data Vixen { at: Vec2, facing: F32, is_sitting: Bool }

pub fn Vixen.of(fox: Fox, empire: Empire) -> Vixen {
  facing: F32 = if fox.way_to_go(empire).x < -0.1 { -1 } else { 1 }
  Vixen { at: fox.at, facing, is_sitting: fox.seconds_sat > 0.0 }
}

pub Vixen is Figure {
  fn quad(self) -> Quad { Quad.square(@at - vec2(0, 12), 27 * scale) }

  fn color_at(self, on_map: Vec2, easel: Easel) -> Rgba {
    var brush = easel.brush(scale)
    at = (on_map - @at) * vec2(@facing, 1) / scale
    (rump, chest) = if @is_sitting {
      (vec2(-3, -3.5), vec2(2, -9))
    } else {
      (vec2(-5, -8), vec2(4, -8))
    }

    wag = sin(easel.time * 4) * 0.3 + (if @is_sitting { 3.9 } else { 3.4 })
    brush.wash(palette.mist, smoothstep(20, 9, (at + vec2(2, 8)).length()) * 0.6)
    paint_tail(edit brush, at, rump, direction(wag))

    swing = if @is_sitting { 0 } else { sin(easel.time * 14) * 4 }
    brush.fill(stroke(at, chest, vec2(chest.x + 1 + swing, 0), 0.9), palette.outline)
    brush.fill(stroke(at, rump, vec2(rump.x + 1 - swing, 0), 0.9), palette.outline)
    brush.shape(stroke(at, rump, chest, 3.3), fur)
    brush.fill(disc(at, chest + vec2(1.4, 0.6), 1.9), palette.plaster)
    paint_head(edit brush, at - chest - vec2(3, -4.5))
    brush.paint
  }
}

fn paint_tail(edit brush: Brush, at: Vec2, root: Vec2, toward: Vec2) {
  along = (at - root).dot(toward)
  thickness = 0.8 + smoothstep(0, 10, along) * smoothstep(19, 10, along) * 3
  color = fur.mix(palette.spilled_ink, smoothstep(11, 12, along))
  brush.shape(stroke(at, root, root + toward * 17, thickness), color)
}

fn paint_head(edit brush: Brush, at: Vec2) {
  snout = stroke(at, Vec2.zero(), vec2(6, 1.2), 3 - smoothstep(0, 7, at.x) * 2.3)
  ears = max(((at.x + 0.3).abs() - 1.6).abs() - (at.y + 6.8) * 0.33, at.y + 1)
  brush.shape(min(snout, ears), fur.mix(palette.plaster, smoothstep(0.6, 1.4, at.y)))
  brush.fill(min(disc(at, vec2(1.6, -0.6), 0.6), disc(at, vec2(6.5, 1.1), 0.8)), palette.outline)
}
