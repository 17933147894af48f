// Dotted lines for roads that aren't built yet: the one that's being dragged, and the others that
// could start from the same site.
import shading { Quad, Rgb, Rgba, Vec2, fract, vec2 }
import ../court/empire { Empire }
import ../court/works
import ../drag { Drag }
import ../land/course { Course }
import ./brush { Easel, Figure }
import ./palette

pub data Sketch { course: Course, color: Rgb, dot_radius: F32 }

pub fn for_drag(drag: Drag, empire: Empire) -> List<Sketch> {
  var sketches = List<Sketch>()
  for trail in empire.atlas.trails {
    if (trail.a == drag.from or trail.b == drag.from) and empire.network.can_build(trail) {
      course = Course.between(empire.atlas, drag.from, trail.a + trail.b - drag.from)
      sketches.push(Sketch { course, color: palette.timber, dot_radius: 1.8 })
    }
  }

  sketches.push(held(drag, empire))
  sketches
}

fn held(drag: Drag, empire: Empire) -> Sketch {
  loose = Course { from: empire.atlas.at(drag.from), to: drag.pointer }
  to = drag.to else return Sketch { course: loose, color: palette.outline, dot_radius: 3 }
  color = match works.between(empire, drag.from, to) {
    :build(_) => palette.gilt
    :demolish(_) => palette.cinnabar
    :too_dear(_) | :blocked(_) => palette.fog
  }

  Sketch { course: Course.between(empire.atlas, drag.from, to), color, dot_radius: 4.4 }
}

pub Sketch is Figure {
  fn quad(self) -> Quad { @course.quad(7) }

  fn color_at(self, at: Vec2, easel: Easel) -> Rgba {
    var brush = easel.brush()
    (along, distance) = @course.locate(at)
    dot = vec2((fract(along / 11) - 0.5) * 11, distance).length() - @dot_radius
    brush.shape(dot, @color)
    brush.paint
  }
}
