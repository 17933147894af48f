// Which part of the map the canvas shows. Positions on the canvas are in CSS pixels.
import shading { Camera2d, Vec2, clamp, vec2 }
import extra/gestures { Motion }
import ./land/terrain { map_size }

const most_zoom: F32 = 4

// At a `zoom` of 1 the whole map just fits the canvas.
pub data Lens { canvas_size: Vec2 = vec2(1, 1), center: Vec2 = map_size / 2, zoom: F32 = 1 }

// Pixels on the canvas for each unit of the map.
pub fn Lens.scale(self) -> F32 {
  min(@canvas_size.x / map_size.x, @canvas_size.y / map_size.y) * @zoom
}

pub fn Lens.camera(self) -> Camera2d {
  size = @canvas_size / @scale()
  Camera2d { top_left: @center - size / 2, size }
}

pub fn Lens.to_map(self, on_canvas: Vec2) -> Vec2 { @camera().top_left + on_canvas / @scale() }

pub fn Lens.to_canvas(self, on_map: Vec2) -> Vec2 { (on_map - @camera().top_left) * @scale() }

pub fn Lens.shows(self, on_map: Vec2) -> Bool {
  at = @to_canvas(on_map)
  0 <= at.x <= @canvas_size.x and 0 <= at.y <= @canvas_size.y
}

// Pans and zooms so that what was under the gesture stays under it, until the map's edge stops it.
pub fn Lens.follow(edit self, motion: Motion) {
  pointer = vec2(F32(motion.x), F32(motion.y))
  held = @to_map(pointer - vec2(F32(motion.dx), F32(motion.dy)))
  @zoom = clamp(@zoom * F32(motion.scale), 1, most_zoom)
  @center += held - @to_map(pointer)
  @stay_on_map()
}

// Pans as little as it can to have this point well inside the canvas.
pub fn Lens.bring_into_view(edit self, on_map: Vec2) {
  leeway = @camera().size * 0.35
  @center = @center.max(on_map - leeway).min(on_map + leeway)
  @stay_on_map()
}

pub fn Lens.resize(edit self, canvas_size: Vec2) {
  @canvas_size = canvas_size
  @stay_on_map()
}

fn Lens.stay_on_map(edit self) {
  half_view = (@camera().size / 2).min(map_size / 2)
  @center = @center.max(half_view).min(map_size - half_view)
}
