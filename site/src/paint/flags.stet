// The flag over each town. Under a province's flag hang the copies that it was rebuilt from.
import shading { Quad, Rgba, Vec2, cos, floor, saturate, sin, smoothstep, vec2 }
import ../rules/mosaic { Mosaic, side }
import ../rules/routes
import ./brush { Easel, Figure, block, disc, stroke }
import ./palette
import ./tiles { Tiles }

const half_width: F32 = 32

// When a flag changes, its tiles turn over from `before` to `shown`. `age` is the seconds since.
pub data Flag { center: Vec2, shown: Tiles, before: Tiles, age: F32 = 10 }

pub fn Flag.new(center: Vec2, picture: Mosaic) -> Flag {
  Flag { center, shown: Tiles.of(picture), before: Tiles.of(picture) }
}

pub fn Flag.fly(edit self, picture: Mosaic, seconds: F32) {
  @age += seconds
  wanted = Tiles.of(picture)
  if wanted != @shown { (@before, @shown, @age) = (@shown, wanted, 0) }
}

pub Flag is Figure {
  fn quad(self) -> Quad { Quad.rectangle(@center + vec2(0, 16), vec2(84, 124), 0) }

  fn color_at(self, on_map: Vec2, easel: Easel) -> Rgba {
    var brush = easel.brush()
    at = on_map - @center
    pole = -half_width - 3
    brush.shape(stroke(at, vec2(pole, -half_width - 5), vec2(pole, 76), 1), palette.timber)
    brush.shape(disc(at, vec2(pole, -half_width - 6), 2.4), palette.gilt)

    // The cloth is still at the pole, and ripples more toward its free edge.
    ripple = at.x * 0.11 + at.y * 0.03 - easel.time * 2.6 + @center.x
    freedom = saturate(at.x / half_width * 0.5 + 0.5)
    on_cloth = at - vec2(0, sin(ripple) * 2.2 * freedom)
    light = 1 + cos(ripple) * 0.13 * freedom
    cloth = block(on_cloth, Vec2.zero(), vec2(half_width, half_width))
    brush.wash(
      palette.outline,
      smoothstep(3, -2, block(on_cloth, vec2(2, 4), vec2(half_width, half_width))) * 0.3,
    )
    brush.shape(cloth - 1.8, palette.plaster * light)

    uv = on_cloth / (2 * half_width) + 0.5
    turn = @age * 4 - (floor(uv.x * side) + floor(uv.y * side)) * 0.25
    face = if turn < 0.5 { @before } else { @shown }
    glint = smoothstep(0.5, 0, (turn - 0.5).abs())
    brush.fill(
      cloth,
      face.color_at(uv, easel.pixel / (2 * half_width)).mix(palette.mist, glint * 0.8) * light,
    )
    brush.paint
  }
}

// A place for one route's copy, which is left empty if the province lacks that route.
pub data Slot { center: Vec2, tiles: Tiles, is_filled: Bool }

pub fn slots_under(flag: Vec2, copies: [Mosaic]) -> List<Slot> {
  List.filled_by(routes.wanted, index => Slot {
    center: flag + vec2(F32(index - 1) * 21, half_width + 14),
    tiles: copies.get(index).map(picture => Tiles.of(picture)) else Tiles {},
    is_filled: index < copies.size,
  })
}

pub Slot is Figure {
  fn quad(self) -> Quad { Quad.square(@center, 11) }

  fn color_at(self, on_map: Vec2, easel: Easel) -> Rgba {
    var brush = easel.brush()
    at = on_map - @center
    square = block(at, Vec2.zero(), vec2(8, 8))
    if @is_filled {
      brush.shape(square, @tiles.glaze_at(at / 16 + 0.5))
    } else {
      brush.fill(square, palette.mist, 0.55)
      brush.fill(
        square.abs() - 0.6,
        palette.outline,
        smoothstep(0.3, -0.1, cos(at.x * 1.2) * cos(at.y * 1.2)) * 0.8,
      )
    }

    brush.paint
  }
}
