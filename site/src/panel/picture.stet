// A mosaic as a part of the page.
import ../paint/tiles
import ../rules/mosaic { Glaze, Mosaic, side }

pub view Picture(picture: Mosaic, label: Str) {
  <svg class="picture" viewBox="0 0 {side} {side}" role="img" aria-label={label}>
    for tile, glaze in picture.tiles key tile {
      (red, green, blue) = channels(tiles.color_code(glaze))
      <rect x={tile % side} y={tile / side} width="1" height="1" fill="rgb({red} {green} {blue})"/>
    }
  </svg>
}

pub fn channels(code: u32) -> (u32, u32, u32) { (code >> 16, (code >> 8) & 255, code & 255) }
