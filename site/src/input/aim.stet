// What a point of the canvas is on. The element that a browser gives a press to can't tell us,
// since a name may cover a site, and a button draws in any finger that lands near it.
import shading { Vec2 }
import ../land/atlas { Atlas }
import ../lens { Lens }
import ../rules/network { Site }
import ../spots

pub type Target = site(Site) | name | land

// How far outside a site, in pixels on the canvas, a press still counts as on it.
const slack: F32 = 9

// The same for a site's middle.
const middle_slack: F32 = 2

// A drag is still heard once it has left the canvas, where no site can be seen.
pub fn site_at(atlas: Atlas, lens: Lens, at: Vec2) -> Site? {
  if not lens.shows(lens.to_map(at)) { return none }
  atlas.site_near(lens.to_map(at), slack / lens.scale())
}

// A site's middle comes first, then a name, and then the rest of a site.
pub fn target_at(atlas: Atlas, lens: Lens, name_sizes: Map<Site, Vec2>, at: Vec2) -> Target {
  is_on_name = name_sizes.any((seat, size) => {
    offset = at - spots.name_spot(atlas, lens, seat)
    offset.x.abs() <= size.x / 2 and 0 <= offset.y <= size.y
  })

  if site_at(atlas, lens, at) is some(site) {
    from_middle = (lens.to_canvas(atlas.places[site].middle()) - at).length()
    is_on_middle = from_middle <= spots.middle_radius * lens.scale() + middle_slack
    if is_on_middle or not is_on_name { return :site(site) }
  }

  if is_on_name { :name } else { :land }
}

pub fn Target.as_site(self) -> Site? {
  if self is :site(site) { site } else { none }
}
