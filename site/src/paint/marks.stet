// What the court draws over the map: a ribbon along each chosen route, and a ring round each house
// of a bottleneck.
import shading { Quad, Rgb, Rgba, Vec2, fract, sin, smoothstep, srgb, vec2 }
import ../land/atlas { Atlas }
import ../land/course { Course }
import ../rules/network { capital }
import ../rules/routes { Plan }
import ./brush { Easel, Figure }
import ./palette

// The panel shows each route's copy in the same color.
pub const route_color_codes: [u32; routes.wanted] = [0xf07f13, 0x1b7fd6, 0x0f9d58]

const route_colors: List<Rgb> = route_color_codes.map(code => srgb(code))

pub data Ribbon { course: Course, color: Rgb }

pub fn ribbons_for(plan: Plan, atlas: Atlas) -> List<Ribbon> {
  var ribbons = List<Ribbon>()
  for index, houses in plan.routes {
    stops = [capital] + houses + [plan.seat]
    for leg in 1..stops.size {
      course = Course.between(atlas, stops[leg - 1], stops[leg])
      ribbons.push(Ribbon { course, color: route_colors[index] })
    }
  }

  ribbons
}

pub Ribbon is Figure {
  fn quad(self) -> Quad { @course.quad(8) }

  // Arrowheads run along it, away from the capital.
  fn color_at(self, at: Vec2, easel: Easel) -> Rgba {
    var brush = easel.brush()
    (along, distance) = @course.locate(at)
    arrow = (fract((along + distance * 1.2 - easel.time * 24) / 20) - 0.5).abs() * 20 - 1.3
    brush.fill(distance - 5.8, palette.plaster)
    brush.fill(distance - 4.4, @color)
    brush.fill(max(arrow, distance - 3.2), palette.plaster, 0.45)
    brush.paint
  }
}

// The chosen province's bottleneck is bold, and other provinces' are faint.
pub data Ring { center: Vec2, is_bold: Bool }

pub fn rings_for(plans: [Plan], chosen: Plan, atlas: Atlas) -> List<Ring> {
  var rings = List<Ring>()
  for house in Set.of(plans.flat_map(plan => plan.bottleneck)) {
    rings.push(Ring { center: atlas.at(house) - vec2(0, 5), is_bold: chosen.bottleneck.has(house) })
  }

  rings
}

pub const ring_radius: F32 = 31

pub Ring is Figure {
  fn quad(self) -> Quad { Quad.square(@center, ring_radius + 28) }

  fn color_at(self, on_map: Vec2, easel: Easel) -> Rgba {
    var brush = easel.brush()
    at = on_map - @center
    outside = at.length() - ring_radius
    if @is_bold {
      ripple = fract(easel.time * 0.6)
      brush.fill((outside - ripple * 25).abs() - 1.2, palette.cinnabar, 1 - ripple)
      brush.fill(outside.abs() - 4.2, palette.plaster)
      brush.fill(outside.abs() - 2.8, palette.cinnabar)
    } else {
      dashes = smoothstep(-0.5, -0.2, sin(at.y.atan2(at.x + 0.001) * 14))
      brush.fill(outside.abs() - 2.4, palette.plaster, 0.7)
      brush.fill(outside.abs() - 1.6, palette.cinnabar, dashes)
    }

    brush.paint
  }
}
