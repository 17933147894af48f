// A road that's being dragged from a site, by a pointer or by the keyboard's cursor.
import shading { Vec2 }
import ./court/empire { Empire }
import ./court/works { Works }
import ./rules/network { Site }

// `pointer` is the point of the map that it has got to, and `to` is any other site that's there.
pub type Drag { pub readonly from: Site, pub readonly to: Site?, pub readonly pointer: Vec2 }

pub fn Drag.new(from: Site, over: Site?, pointer: Vec2) -> Drag {
  Drag { from, to: if over == from { none } else { over }, pointer }
}

// What would come of letting go, if it has reached another site.
pub fn Drag.works(self, empire: Empire) -> Works? { works.between(empire, @from, try @to) }
