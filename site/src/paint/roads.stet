// Roads, with a bridge wherever one meets the river.
import shading { Quad, Rgba, Vec2, noise, sin, smoothstep }
import ../land/course { Course }
import ../land/terrain { Terrain }
import ./brush { Easel }
import ./palette

pub fn quad(course: Course) -> Quad { course.quad(7) }

pub fn color_at(at: Vec2, course: Course, land: Terrain, easel: Easel) -> Rgba? {
  (along, distance) = course.locate(at)
  if distance > 7 { return none }

  var brush = easel.brush()
  half_width = 2.1 + noise(at / 9) * 0.7
  brush.fill(distance - half_width - 1.1, palette.timber, 0.8)
  brush.fill(distance - half_width, palette.plaster.mix(palette.old_silk, 0.25))

  bridge = max(land.across_river(at).abs() - 15, distance - 5)
  planks = palette.ochre.mix(palette.timber, smoothstep(0.2, 1, sin(along * 2)))
  brush.shape(bridge, palette.cinnabar)
  brush.fill(max(bridge, distance - 3.2), planks)
  brush.paint
}
