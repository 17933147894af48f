// A mosaic as a part of the page, and the painter's colors as the page's styles take them.
import colors { Color }
import ../paint/tiles
import ../rules/mosaic { Mosaic, side }

pub view Picture(picture: Mosaic, label: Str) {
  <svg class="picture" viewBox="0 0 {side} {side}" role="img" aria-label={label}>
    for tile, glaze in picture.tiles key tile {
      color = css_color(tiles.color_code(glaze))
      <rect
        x={tile % side}
        y={tile / side}
        width="1"
        height="1"
        fill="rgb({color.red()} {color.green()} {color.blue()})"
      />
    }
  </svg>
}

pub fn css_color(code: u32) -> Color {
  colors.rgb(u8(code >> 16), u8((code >> 8) & 255), u8(code & 255))
}
