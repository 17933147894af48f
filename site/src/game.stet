// The page's state, and all of the ways in which it changes.
import shading { Vec2 }
import ./court/empire { Empire }
import ./lens { Lens }
import ./rules/network { Site }

pub var realm = opening(1)
pub var lens = Lens {}

// The province whose routes are shown. At first it's one beyond the great pass.
pub var chosen_seat: Site = 2

// An empire that has run for a while, so that the first picture has riders on every road.
pub fn opening(seed: u32) -> Empire {
  var empire = Empire(seed)
  for _ in 0..60 { empire.step(0.25) }
  empire
}

pub fn advance(seconds: F64) { @realm.step(seconds) }

pub fn choose(town: Site) {
  if @realm.network.is_seat(town) { @chosen_seat = town }
}

// Corrupts a careful house, or makes a faulty one careful again.
pub fn toggle_mischief(house: Site) {
  if @realm.mischief.has(house) {
    @realm.set_mischief(house, none)
  } else if @realm.can_corrupt(house) {
    @realm.set_mischief(house, :smudge)
  }
}

pub fn fit_to(canvas_size: Vec2) {
  if @lens.canvas_size != canvas_size { @lens.canvas_size = canvas_size }
}
