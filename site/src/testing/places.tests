// Helpers that work out where things are in the window.
import shading { Vec2, vec2 }
import test_tabs { BoundingBox, BrowserTab, css }
import ../land/atlas { Atlas }
import ../lens { Lens }

pub fn middle_of(box: BoundingBox) -> (F64, F64) {
  (box.x + box.width / 2.0, box.y + box.height / 2.0)
}

pub fn on_canvas(tab: BrowserTab, on_map: Vec2) -> (F64, F64) {
  box = tab.bounding_box(css("canvas"))
  at = Lens { canvas_size: vec2(F32(box.width), F32(box.height)) }.to_canvas(on_map)
  (at.x, at.y)
}

// The page's lens, however the map has moved, going by where two of the names are.
pub fn lens_of(tab: BrowserTab, atlas: Atlas) -> Lens {
  (box, names) = (tab.bounding_box(css("canvas")), tab.bounding_boxes(css(".label")))
  var lens = Lens { canvas_size: vec2(F32(box.width), F32(box.height)) }
  lens.zoom = F32(names[2].y - names[0].y) / (atlas.at(3).y - atlas.at(1).y) / lens.scale()
  first_name = vec2(F32(middle_of(names[0]).0), F32(names[0].y))
  lens.center += atlas.at(1) + vec2(0, 15) - lens.to_map(first_name)
  lens
}
