// Relay houses, towns and the palace. Each is written with (0, 0) at the middle of its doorstep.
import shading { Quad, Rgb, Rgba, Vec2, fract, mix, noise, saturate, sin, smoothstep, sqrt, vec2 }
import ../court/edicts { Mischief }
import ../land/sites { Place }
import ./brush { Brush, Easel, Figure, approach, block, disc, oval }
import ./palette

pub type Style = house | gatehouse | town | palace

// `ink` grows from 0 to 1 when a house turns faulty.
pub data Building { at: Vec2, style: Style, ink: F32 = 0, has_forger: Bool = false }

// A building stands a little below its site, so that the roads meet behind its door.
const to_doorstep = vec2(0, 7)

pub fn Building.of(place: Place) -> Building {
  style: Style = match place.kind {
    :capital => :palace
    :seat => :town
    :house => if place.is_pass { :gatehouse } else { :house }
  }

  Building { at: place.at, style }
}

pub fn Building.show(edit self, mischief: Mischief?, seconds: F32) {
  @ink = approach(@ink, mischief is not none, seconds * 4)
  @has_forger = mischief == :forgery
}

pub Building is Figure {
  fn quad(self) -> Quad {
    Quad.square(@at + vec2(0, -10), if @style == :palace { 74 } else { 50 })
  }

  fn color_at(self, on_map: Vec2, easel: Easel) -> Rgba {
    var brush = easel.brush()
    at = on_map - @at - to_doorstep
    if @ink > 0 { @paint_blot(edit brush, at) }
    roof = palette.slate.mix(palette.spilled_ink * 1.5, @ink)
    match @style {
      :house => paint_house(edit brush, at, roof)
      :gatehouse => paint_gatehouse(edit brush, at, roof)
      :town => paint_town(edit brush, at - vec2(0, 4))
      :palace => paint_palace(edit brush, at - vec2(0, 14))
    }

    if @has_forger {
      height: F32 = if @style == :gatehouse { 55 } else { 30 }
      paint_skull(edit brush, at + vec2(0, height + sin(easel.time * 3) * 1.5))
    }

    brush.paint
  }
}

// A splash with fingers, and a few drops beyond them.
fn Building.paint_blot(self, edit brush: Brush, at: Vec2) {
  flat = (at + vec2(0, 3)) * vec2(1, 1.25) / sqrt(@ink)
  fingers = noise(flat.normalize_or_zero() * 3.2 + @at).powi(2)
  splash = flat.length() - 21 - fingers * 14
  drops = max((0.83 - noise(flat / 4 + @at)) * 12, flat.length() - 38)
  brush.fill(min(splash, drops) - 1.2, palette.mist, 0.8)
  brush.fill(min(splash, drops), palette.spilled_ink * (0.2 + saturate(flat.length() / 35) * 0.5))
}

fn paint_skull(edit brush: Brush, at: Vec2) {
  brush.shape(
    min(disc(at, Vec2.zero(), 6.5), block(at, vec2(0, 5), vec2(3.6, 3.6))),
    palette.plaster,
  )
  mirrored = vec2(at.x.abs(), at.y)
  brush.fill(
    min(disc(mirrored, vec2(2.7, 0.4), 1.9), block(mirrored, vec2(1.2, 7), vec2(0.4, 1.6))),
    palette.outline,
  )
}

fn paint_house(edit brush: Brush, at: Vec2, roof: Rgb) {
  paint_shadow(edit brush, at, 17)
  paint_hall(edit brush, at, vec2(9, 9), roof)
  brush.fill(block(at, vec2(0, -3), vec2(2, 3)), palette.outline)
}

fn paint_gatehouse(edit brush: Brush, at: Vec2, roof: Rgb) {
  paint_shadow(edit brush, at, 26)
  paint_hall(edit brush, at + vec2(0, 11), vec2(10, 8), roof)
  paint_wall(edit brush, at, vec2(19, 12), palette.old_silk)
}

fn paint_town(edit brush: Brush, at: Vec2) {
  paint_shadow(edit brush, at, 40)
  paint_hall(edit brush, vec2(at.x.abs() - 19, at.y + 9), vec2(7, 7), palette.cinnabar)
  paint_hall(edit brush, at + vec2(0, 10), vec2(11, 12), palette.cinnabar)
  paint_wall(edit brush, at, vec2(31, 11), palette.plaster.mix(palette.old_silk, 0.5))
}

fn paint_palace(edit brush: Brush, at: Vec2) {
  paint_shadow(edit brush, at, 66)
  paint_hall(edit brush, at + vec2(0, 42), vec2(14, 11), palette.gilt)
  paint_hall(edit brush, at + vec2(0, 15), vec2(23, 16), palette.gilt)
  paint_hall(edit brush, vec2(at.x.abs() - 43, at.y + 15), vec2(8, 9), palette.gilt)
  paint_wall(edit brush, at, vec2(54, 17), palette.cinnabar)
}

fn paint_shadow(edit brush: Brush, at: Vec2, half_width: F32) {
  brush.wash(palette.outline, smoothstep(2, -3, oval(at, vec2(2, 0), vec2(half_width, 5))) * 0.3)
}

// A plastered room between red pillars, under a roof. `size` is its half width and its height.
fn paint_hall(edit brush: Brush, at: Vec2, size: Vec2, roof: Rgb) {
  room = block(at, vec2(0, -size.y / 2), vec2(size.x, size.y / 2))
  brush.shape(room, palette.plaster.mix(palette.timber, smoothstep(0.5, 1, -at.y / size.y) * 0.5))
  pillar = ((fract(at.x.abs() / size.x * 1.5 + 0.05) - 0.5).abs() * size.x / 1.5) - 0.8
  brush.fill(max(room, pillar), palette.cinnabar)
  paint_roof(edit brush, at + vec2(0, size.y - 1), vec2(size.x * 1.3 + 4, 6 + size.x * 0.4), roof)
}

// Its eaves sweep up at the corners, and its slopes sag between those and the ridge.
fn paint_roof(edit brush: Brush, at: Vec2, size: Vec2, color: Rgb) {
  outward = at.x.abs() / size.x
  eaves = -outward.powi(4) * size.y * 0.35
  top = mix(-size.y, eaves - 1.4, sqrt(saturate(outward * 2 - 1)))
  roof = max(max(at.y - eaves, (top - at.y) * 0.75), at.x.abs() - size.x)
  brush.shape(roof, color * (0.9 + sin(at.x * 2.2) * 0.13 - at.y / size.y * 0.35))
  brush.fill(block(at, vec2(0, -size.y), vec2(size.x * 0.56, 0.8)), color * 0.4)
}

// A wall with battlements and an arched gate.
fn paint_wall(edit brush: Brush, at: Vec2, size: Vec2, color: Rgb) {
  height = size.y - smoothstep(-0.3, 0.3, sin(at.x * 1.2 - 1.57)) * 1.8
  wall = max(max(at.y, -height - at.y), at.x.abs() - size.x - at.y * 0.15)
  brush.shape(wall, color * (0.78 - at.y / size.y * 0.25))
  arch = disc(vec2(at.x, min(at.y, -size.y * 0.3)), vec2(0, -size.y * 0.3), size.y * 0.33)
  brush.fill(max(arch, at.y), palette.outline)
}
