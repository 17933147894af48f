// Where the marks on a site lie. The picture, the labels over it and the aim of a press all have to
// agree on that, so each takes its numbers from here. Lengths are in the map's units, unless they
// say that they're in pixels.
import shading { Vec2, clamp, vec2 }
import ./land/atlas { Atlas }
import ./land/sites
import ./lens { Lens }
import ./rules/network { Site }

// ## A province's name

// The middle of its top edge, on the canvas.
pub fn name_spot(atlas: Atlas, lens: Lens, seat: Site) -> Vec2 {
  lens.to_canvas(atlas.at(seat) + vec2(0, 15))
}

// ## A house's ring

// How far its center is above the house's foot.
const ring_rise: F32 = 5
pub const ring_radius: F32 = 31

// The arrows that end a hunt close in on this point too.
pub fn ring_center(house: Vec2) -> Vec2 { house - vec2(0, ring_rise) }

// ## A suspect's diamond

// In pixels, since it doesn't grow with the map. style.css picks the small one in a small window.
pub const diamond_width = 23
pub const small_diamond_width = 15

// The pixels from its middle to a corner, which stops just inside its width. A small one is given
// as much room, since a small map's rings have heavier lines.
const diamond_reach: F32 = (F32(diamond_width) - 1) / 2

// How far the house's roof is above the ring's center.
const roof_rise: F32 = 17

// Its middle, on the canvas. It stands on the roof, and sinks as the map shrinks, so that it stays
// inside any ring.
pub fn diamond_spot(atlas: Atlas, lens: Lens, house: Site) -> Vec2 {
  rise = ring_rise + clamp(ring_radius - diamond_reach / lens.scale(), 0, roof_rise)
  lens.to_canvas(atlas.at(house) - vec2(0, rise))
}

// ## A site's middle

// It reaches up to the middle of the highest diamond. That also takes in a house, and hardly
// touches a seat's own name.
pub const middle_radius: F32 = ring_rise + roof_rise - sites.middle_rise
