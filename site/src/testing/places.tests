// Helpers that work out where things are in the window, at whose top left the canvas lies.
import shading { Vec2, vec2 }
import test_tabs { BoundingBox, BrowserTab, css }
import ../land/atlas { Atlas }
import ../lens { Lens }

pub fn middle_of(box: BoundingBox) -> Vec2 {
  vec2(F32(box.x + box.width / 2.0), F32(box.y + box.height / 2.0))
}

fn whole_map_lens(tab: BrowserTab) -> Lens {
  box = tab.bounding_box(css("canvas"))
  Lens { canvas_size: vec2(F32(box.width), F32(box.height)) }
}

// Where a point of the map is while the whole map shows.
pub fn on_canvas(tab: BrowserTab, on_map: Vec2) -> Vec2 { whole_map_lens(tab).to_canvas(on_map) }

// The page's lens, however the map has moved, going by where two of the names are.
pub fn lens_of(tab: BrowserTab, atlas: Atlas) -> Lens {
  var lens = whole_map_lens(tab)
  names = tab.bounding_boxes(css(".label"))
  lens.zoom = F32(names[2].y - names[0].y) / (atlas.at(3).y - atlas.at(1).y) / lens.scale()
  first_name = vec2(middle_of(names[0]).x, F32(names[0].y))
  lens.center += atlas.at(1) + vec2(0, 15) - lens.to_map(first_name)
  lens
}
