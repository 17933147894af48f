// What the court draws over the map: a ribbon along each chosen route, a ring round each house of a
// bottleneck, and arrows at the house where a scribe hid.
import shading { Quad, Rgb, Rgba, Vec2, clamp, fract, sin, smoothstep, srgb, vec2 }
import ../court/rings { Strength }
import ../land/atlas { Atlas }
import ../land/course { Course }
import ../rules/network { Site, capital }
import ../rules/routes { Plan }
import ../spots { ring_radius }
import ./brush { Easel, Figure, stroke }
import ./palette

// The panel shows each route's copy in the same color.
pub const route_color_codes: [u32; routes.wanted] = [0xf07f13, 0x1b7fd6, 0x0f9d58]

const route_colors: List<Rgb> = route_color_codes.map(code => srgb(code))

pub data Ribbon { course: Course, color: Rgb }

pub fn ribbons_for(plan: Plan, atlas: Atlas) -> List<Ribbon> {
  var ribbons = List<Ribbon>()
  for index, houses in plan.routes {
    stops = [capital] + houses + [plan.seat]
    for leg in 1..stops.size {
      course = Course.between(atlas, stops[leg - 1], stops[leg])
      ribbons.push(Ribbon { course, color: route_colors[index] })
    }
  }

  ribbons
}

pub Ribbon is Figure {
  fn quad(self) -> Quad { @course.quad(8) }

  // Arrowheads run along it, away from the capital.
  fn color_at(self, at: Vec2, easel: Easel) -> Rgba {
    var brush = easel.brush()
    (along, distance) = @course.locate(at)
    arrow = (fract((along + distance * 1.2 - easel.time * 24) / 20) - 0.5).abs() * 20 - 1.3
    brush.fill(distance - 5.8, palette.plaster)
    brush.fill(distance - 4.4, @color)
    brush.fill(max(arrow, distance - 3.2), palette.plaster, 0.45)
    brush.paint
  }
}

// `weight` thickens its lines.
pub data Ring { center: Vec2, strength: Strength, weight: F32 }

// `scale` is the CSS pixels for each unit of the map. A small map gets heavier lines, so that they
// can still be seen, but not so heavy that they hide their houses.
pub fn rings_for(due: Map<Site, Strength>, atlas: Atlas, scale: F32) -> List<Ring> {
  weight = clamp(0.7 / scale, 1, 2.5)
  due.map((house, strength) => Ring {
    center: spots.ring_center(atlas.at(house)),
    strength,
    weight,
  })
}

pub Ring is Figure {
  fn quad(self) -> Quad { Quad.square(@center, ring_radius + 28) }

  fn color_at(self, on_map: Vec2, easel: Easel) -> Rgba {
    var brush = easel.brush()
    at = on_map - @center
    outside = at.length() - ring_radius
    match @strength {
      :bold => {
        ripple = fract(easel.time * 0.6)
        brush.fill((outside - ripple * 25).abs() - 1.2 * @weight, palette.cinnabar, 1 - ripple)
        brush.fill(outside.abs() - 4.2 * @weight, palette.plaster)
        brush.fill(outside.abs() - 2.8 * @weight, palette.cinnabar)
      }
      :middling => {
        brush.fill(outside.abs() - 2.8 * @weight, palette.plaster)
        brush.fill(outside.abs() - 1.5 * @weight, palette.lacquer)
      }
      :faint => {
        dash_count = (14 / @weight).ceil()
        dashes = smoothstep(-0.5, -0.2, sin(at.y.atan2(at.x + 0.001) * dash_count))
        brush.fill(outside.abs() - 2.4 * @weight, palette.plaster, 0.7)
        brush.fill(outside.abs() - 1.6 * @weight, palette.cinnabar, dashes)
      }
    }

    brush.paint
  }
}

// Four arrows, which close in on a house from its corners. They're `size` times as large as
// written.
pub data Arrows { center: Vec2, size: F32 }

// Like a ring's lines, they grow as the map shrinks.
pub fn arrows_at(house: Vec2, scale: F32) -> Arrows {
  Arrows { center: spots.ring_center(house), size: clamp(0.5 / scale, 1, 1.8) }
}

pub Arrows is Figure {
  fn quad(self) -> Quad { Quad.square(@center, 25 + 38 * @size) }

  fn color_at(self, on_map: Vec2, easel: Easel) -> Rgba {
    var brush = easel.brush(@size)

    // Each is a mirror image of the one whose tip is at (0, 0), and whose tail is down the
    // diagonal.
    at = ((on_map - @center).abs() - (22 + sin(easel.time * 5) * 2)) / @size
    head = max(-min(at.x, at.y), (at.x + at.y - 25) * 0.707)
    arrow = min(head, stroke(at, vec2(11, 11), vec2(29, 29), 4.2))
    brush.fill(arrow - 3.4, palette.plaster)
    brush.fill(arrow - 2, palette.outline)
    brush.fill(arrow, palette.gilt)
    brush.paint
  }
}
