// The page's state, and all of the ways in which it changes.
import shading { Vec2 }
import extra/gestures { Motion }
import ./court/edicts { Mischief }
import ./court/empire { Empire }
import ./court/works
import ./lens { Lens }
import ./rules/network { Road, Site }

pub table Pace | label: Str | speed: F64 {
  paused       | "Pause"    | 0.0
  steady       | "Play"     | 1.0
  fast         | "Fast"     | 3.0
}

pub var realm = opening(1)
pub var lens = Lens {}
pub var pace = Pace.steady
pub var chosen_mischief = Mischief.smudge

// The province whose routes are shown. At first it's one beyond the great pass.
pub var chosen_seat: Site = 2

// The realm changes on every frame, and these seldom do, so slow formulas should follow these.
pub live atlas = @realm.atlas
pub live network = @realm.network

// An empire that has run for a while, so that the first picture has riders on every road.
pub fn opening(seed: u32) -> Empire {
  var empire = Empire(seed)
  for _ in 0..60 { empire.step(0.25) }
  empire
}

pub fn advance(seconds: F64) { @realm.step(seconds * @pace.speed) }

pub fn set_pace(wanted: Pace) { @pace = wanted }

pub fn choose_mischief(wanted: Mischief) { @chosen_mischief = wanted }

pub fn choose(town: Site) {
  if @realm.network.is_seat(town) { @chosen_seat = town }
}

// Corrupts a careful house, or makes a faulty one careful again.
pub fn toggle_mischief(house: Site) {
  if @realm.mischief.has(house) {
    @realm.set_mischief(house, none)
  } else if @realm.can_corrupt(house) {
    @realm.set_mischief(house, @chosen_mischief)
  }
}

pub fn work_between(one: Site, other: Site) {
  works.between(@realm, one, other).carry_out(edit @realm)
}

pub fn build(roads: [Road]) { @realm.build(roads) }

pub fn fit_to(canvas_size: Vec2) {
  if @lens.canvas_size != canvas_size { @lens.resize(canvas_size) }
}

pub fn move_lens(motion: Motion) { @lens.follow(motion) }
