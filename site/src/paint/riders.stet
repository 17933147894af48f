// Riders, each galloping under a banner of the copy that he carries, or a sealed scroll.
import shading { Quad, Rgb, Rgba, Vec2, cos, direction, fract, random, sin, smoothstep, srgb, vec2 }
import ../court/post { Rider }
import ../land/atlas { Atlas }
import ../land/course { Course }
import ./brush { Brush, Easel, Figure, block, disc, stroke }
import ./palette
import ./tiles { Tiles }

// `facing` is 1 for right and -1 for left. `stride` is the angle that his gallop has reached. One
// with a sealed scroll looks true, whatever is in it.
pub data Horseman {
  at: Vec2,
  facing: F32,
  scale: F32,
  stride: F32,
  coat: Rgb,
  banner: Tiles,
  is_true: Bool,
  is_sealed: Bool,
}

const coats: [Rgb; _] = [srgb(0x8a4a26), srgb(0x352b2a), srgb(0xb8783a), srgb(0x62351f)]

// He shrinks into the doorway of each house, and comes out on a fresh horse.
pub fn Horseman.of(rider: Rider, atlas: Atlas) -> Horseman {
  course = Course.between(atlas, rider.from, rider.to)
  to_door = min(rider.progress, 1 - rider.progress) * course.length()
  coat = (random(rider.from * 97 + rider.to) * 4).to_int_clamped(0, 3)
  is_sealed = rider.banner is none
  Horseman {
    at: course.point(rider.progress),
    facing: if course.to.x < course.from.x { -1 } else { 1 },
    scale: 0.5 + smoothstep(0, 20, to_door) * 0.65,
    stride: rider.progress * course.length() * 0.2,
    coat: coats[if is_sealed { 0 } else { coat }],
    banner: rider.banner.map(banner => Tiles.of(banner.picture)) else Tiles {},
    is_true: rider.banner?.is_true else true,
    is_sealed,
  }
}

pub fn Horseman.middle_of_banner(self) -> Vec2 { @at + vec2(-9 * @facing, -27) * @scale }

pub Horseman is Figure {
  fn quad(self) -> Quad {
    Quad.square(@at + vec2(-7 * @facing, -16) * @scale, 26 * @scale)
  }

  fn color_at(self, on_map: Vec2, easel: Easel) -> Rgba {
    var brush = easel.brush(@scale)
    on_road = (on_map - @at) / @scale * vec2(@facing, 1)
    @paint_dust(edit brush, on_road)

    at = on_road + vec2(0, sin(@stride) * 0.9)
    brush.fill(horse(at, @stride), @coat)
    brush.fill(stroke(at, vec2(-1, -10), vec2(-0.5, -35), 0.5), palette.outline)
    robe = min(
      stroke(at, vec2(-0.5, -9), vec2(1.5, -14), 1.9),
      stroke(at, vec2(0, -9), vec2(1.5, -5.5), 1),
    )
    brush.fill(robe, if @is_true { palette.cinnabar } else { palette.spilled_ink })
    brush.shape(disc(at, vec2(2.6, -17), 1.4), palette.plaster)

    // The picture reads the same way round whichever way he's riding.
    on_banner = at - vec2(-9, -27 + sin(at.x * 0.3 + @stride) * at.x * 0.05)
    if @is_sealed {
      paint_scroll(edit brush, at - vec2(-4.5, -28))
    } else {
      brush.shape(
        block(on_banner, Vec2.zero(), vec2(8, 8)),
        @banner.glaze_at(on_banner * vec2(@facing, 1) / 16 + 0.5),
      )
    }

    brush.paint
  }
}

// A roll of paper that hangs from the pole, with a gold band and a red seal.
fn paint_scroll(edit brush: Brush, at: Vec2) {
  brush.shape(stroke(at, vec2(0, -7), vec2(0, 9), 1), palette.timber)
  roll = block(at, vec2(0, 1), vec2(3.2, 6.5))
  brush.shape(roll, palette.plaster.mix(palette.ochre, smoothstep(0.5, 4, at.x.abs())))
  brush.fill(max(roll, (at.y - 1).abs() - 1), palette.gilt)
  brush.fill(disc(at, vec2(0, 1), 2), palette.cinnabar)
}

// A rider with a spoiled copy leaves ink behind him, where the others leave dust.
fn Horseman.paint_dust(self, edit brush: Brush, at: Vec2) {
  for puff in 0..3 {
    age = fract(@stride * 0.11 + F32(puff) / 3)
    distance = disc(at, vec2(-8 - age * 18, -1 - age * 3), 1.5 + age * 3)
    brush.fill(distance, if @is_true { palette.mist } else { palette.spilled_ink }, (1 - age) * 0.8)
  }
}

// The distance to a horse that faces right, with its hooves at (0, 0).
fn horse(at: Vec2, stride: F32) -> F32 {
  var nearest = stroke(at, vec2(-4.5, -7), vec2(4, -7), 2.7)
  nearest = min(nearest, stroke(at, vec2(4.5, -7.5), vec2(8, -12), 1.6))
  nearest = min(nearest, stroke(at, vec2(8, -12.5), vec2(11.3, -10.3), 1.2))
  nearest = min(nearest, stroke(at, vec2(-7, -8.5), vec2(-11.5, -8 + cos(stride) * 1.5), 0.8))
  for leg in 0..4 {
    end: F32 = if leg < 2 { 1 } else { -1 }
    hip = vec2(end * 4.6, -6)
    swing = 1.57 - end * (0.35 + sin(stride + F32(leg % 2) * 0.9) * 0.8)
    nearest = min(nearest, stroke(at, hip, hip + direction(swing) * 6.5, 0.75))
  }

  nearest
}
