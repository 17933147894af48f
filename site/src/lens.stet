// Which part of the map the canvas shows. Positions on the canvas are in CSS pixels.
import shading { Camera2d, Vec2, vec2 }
import ./land/terrain { map_size }

// At a `zoom` of 1 the whole map just fits the canvas.
pub data Lens { canvas_size: Vec2 = vec2(1, 1), center: Vec2 = map_size / 2, zoom: F32 = 1 }

// Pixels on the canvas for each unit of the map.
pub fn Lens.scale(self) -> F32 {
  min(@canvas_size.x / map_size.x, @canvas_size.y / map_size.y) * @zoom
}

pub fn Lens.camera(self) -> Camera2d {
  size = @canvas_size / @scale()
  Camera2d { top_left: @center - size / 2, size }
}

pub fn Lens.to_map(self, on_canvas: Vec2) -> Vec2 { @camera().top_left + on_canvas / @scale() }

pub fn Lens.to_canvas(self, on_map: Vec2) -> Vec2 { (on_map - @camera().top_left) * @scale() }
