// What every shader paints with. A shape is given by a pixel's distance from its edge, which is
// negative inside it.
import shading { Quad, Rgb, Rgba, Vec2, noise, saturate, transparent, vec2 }
import ./palette

// `pixel` is the size of one pixel on the map, and `time` is in seconds.
pub data Easel { pixel: F32, time: F32 }

// A thing that's painted inside a quad. Its color is premultiplied.
pub trait Figure {
  quad(self) -> Quad
  color_at(self, on_map: Vec2, easel: Easel) -> Rgba
}

// Builds up one pixel's color, from back to front. `paint` is premultiplied.
pub data Brush { pixel: F32, paint: Rgba = transparent }

// For a thing that's drawn `scale` times as large as its shapes are written.
pub fn Easel.brush(self, scale: F32 = 1) -> Brush { Brush { pixel: @pixel / scale } }

// How much of a pixel a shape covers.
pub fn coverage(distance: F32, pixel: F32) -> F32 { saturate(0.5 - distance / pixel) }

pub fn Brush.wash(edit self, color: Rgb, opacity: F32) {
  @paint = @paint.mix(color.opaque(), opacity)
}

pub fn Brush.fill(edit self, distance: F32, color: Rgb, opacity: F32 = 1) {
  @wash(color, coverage(distance, @pixel) * opacity)
}

// Fills a shape, and draws a fine line round it.
pub fn Brush.shape(edit self, distance: F32, color: Rgb) {
  @fill(distance - 0.65, palette.outline, 0.9)
  @fill(distance, color)
}

pub fn disc(at: Vec2, center: Vec2, radius: F32) -> F32 { (at - center).length() - radius }

pub fn oval(at: Vec2, center: Vec2, radii: Vec2) -> F32 {
  (((at - center) / radii).length() - 1) * min(radii.x, radii.y)
}

pub fn block(at: Vec2, center: Vec2, half_size: Vec2) -> F32 {
  outside = (at - center).abs() - half_size
  max(outside.x, outside.y)
}

pub fn stroke(at: Vec2, from: Vec2, to: Vec2, radius: F32) -> F32 {
  along = saturate((at - from).dot(to - from) / max((to - from).length_squared(), 0.001))
  (at - from.mix(to, along)).length() - radius
}

// Noise at three scales, from 0 to 1. Each is turned, which hides the noise's grid.
pub fn mottle(at: Vec2) -> F32 {
  noise(at) * 0.57
    + noise(at.rotate(vec2(1.7, 1.2))) * 0.29
    + noise(at.rotate(vec2(2.3, 4.1))) * 0.14
}

// Moves a level from 0 to 1 a step up or a step down.
pub fn approach(level: F32, is_rising: Bool, step: F32) -> F32 {
  saturate(if is_rising { level + step } else { level - step })
}
