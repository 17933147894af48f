// Roads, with a bridge wherever one meets the river.
import shading { Quad, Rgba, Vec2, noise, sin, smoothstep, transparent }
import ../land/course { Course }
import ../land/terrain { Terrain }
import ./brush { Easel, Figure }
import ./palette

// `age` is the seconds since the road was built. A new one unrolls, and then glows for a while.
pub data Paving { course: Course, land: Terrain, age: F32 }

pub Paving is Figure {
  fn quad(self) -> Quad { @course.quad(9) }

  fn color_at(self, at: Vec2, easel: Easel) -> Rgba {
    (along, distance) = @course.locate(at)
    if distance > 9 or along > @age * 400 { return transparent }

    var brush = easel.brush()
    brush.wash(palette.gilt, smoothstep(9, 6, distance) * smoothstep(4, 2, @age))
    half_width = 2.1 + noise(at / 9) * 0.7
    brush.fill(distance - half_width - 1.1, palette.timber, 0.8)
    brush.fill(distance - half_width, palette.plaster.mix(palette.old_silk, 0.25))

    bridge = max(@land.across_river(at).abs() - 15, distance - 5)
    planks = palette.ochre.mix(palette.timber, smoothstep(0.2, 1, sin(along * 2)))
    brush.shape(bridge, palette.cinnabar)
    brush.fill(max(bridge, distance - 3.2), planks)
    brush.paint
  }
}
