// Mosaics as the GPU holds them and paints them.
import shading { Rgb, Vec2, floor, fract, random, smoothstep, srgb }
import ../rules/mosaic { Glaze, Mosaic, side }
import ./palette

// The page's own pictures of mosaics take their colors from here too.
pub table color_code(glaze: Glaze) -> u32 {
  :bare      => 0x8f8a80
  :ivory     => 0xfdf4dc
  :gold      => 0xf5b92e
  :vermilion => 0xdc3d1f
  :jade      => 0x2f9a68
  :lapis     => 0x1d5aa0
  :sky       => 0xa5dbe8
  :soot      => 0x2b2420
  :ink       => 0x9427d0
}

const colors: List<Rgb> = Glaze.all.map(glaze => srgb(color_code(glaze)))

// Each row has four bits for each tile, with the leftmost tile in the lowest bits.
pub data Tiles { rows: [u32; side] = [0; side] }

pub fn Tiles.of(picture: Mosaic) -> Tiles {
  var packed = Tiles {}
  for tile, glaze in picture.tiles {
    packed.rows[tile / side] |= u32(Int(glaze)) << (tile % side * 4)
  }

  packed
}

// `uv` runs from (0, 0) at the top left of the mosaic to (1, 1).
pub fn Tiles.glaze_at(self, uv: Vec2) -> Rgb {
  (column, row) =
    ((uv.x * side).to_int_clamped(0, side - 1), (uv.y * side).to_int_clamped(0, side - 1))
  colors[min(Int((@rows[row] >> (column * 4)) & 15), colors.size - 1)]
}

// The same, with grout between the tiles if they're large enough to show it. `pixel` is in uv's
// units.
pub fn Tiles.color_at(self, uv: Vec2, pixel: F32) -> Rgb {
  cell = (uv * side).map(floor)
  inside = ((uv * side).map(fract) - 0.5).abs()
  blur = pixel * side
  grout =
    smoothstep(0.46 - blur, 0.46 + blur, max(inside.x, inside.y)) * smoothstep(0.5, 0.15, blur)
  firing = 0.92 + random((cell.x + cell.y * side).to_int_clamped()) * 0.14
  (@glaze_at(uv) * firing).mix(palette.outline, grout * 0.6)
}
