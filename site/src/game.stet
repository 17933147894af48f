// The page's state, and all of the ways in which it changes.
import shading { Vec2 }
import extra/gestures { Motion }
import widgets/dialog
import widgets/toasts
import ./court/edicts { Mischief }
import ./court/world { World }
import ./drag { Drag }
import ./input/input
import ./lens { Lens }
import ./lots { Lots }
import ./rules/mosaic { Mosaic }
import ./rules/network { Road, Site }
import ./rules/suspects

pub table Pace | label: Str | speed: F64 {
  paused       | "Pause"    | 0.0
  steady       | "Play"     | 1.0
  fast         | "Fast"     | 3.0
}

// Only hunts that have ended are counted.
pub data Score { catches: Int = 0, hunts: Int = 0 }

pub var seed: u32 = 1
pub var state = World(1)
var first_roads = @state.empire.network.roads
pub var lens = Lens {}
pub var pace = Pace.steady
pub var chosen_mischief = Mischief.smudge
pub var score = Score {}

// The province whose routes are shown. At first it's one beyond the great pass.
pub var chosen_seat: Site = 2

pub live realm = @state.empire

// The realm changes on every frame, and these seldom do, so slow formulas should follow these.
pub live atlas = @realm.atlas
pub live network = @realm.network
pub live has_changed_roads = @network.roads != @first_roads
pub live routes = @realm.routes()
pub live is_hunting = @realm.is_hunting()
pub live suspected = @realm.suspects()

// ## The world

pub fn found_new_empire() {
  if @is_hunting { end_hunt(none) }
  input.forget()  // The new empire has other sites.
  @seed = u32(Random.below(1_000_000))
  @state = World(@seed)
  @first_roads = @state.empire.network.roads
  @lens = Lens { canvas_size: @lens.canvas_size }
}

pub fn advance(seconds: F64) {
  if @pace != :paused { @state.step(seconds * @pace.speed) }
}

pub fn can_click(house: Site) -> Bool { @suspected.has(house) or @state.can_toggle(house) }

// The pointer, the keyboard and a house's buttons all do this.
pub fn click(site: Site) {
  if not @network.is_house(site) {
    choose(site)
  } else if @suspected.has(site) {
    ask_to_accuse(site)
  } else {
    @state.toggle_mischief(site, @chosen_mischief)
  }
}

// The pointer and the keyboard both finish a drag with this.
pub fn let_go(drag: Drag) {
  if drag.works(@realm) is some(planned) { planned.carry_out(edit @state.empire) }
}

pub fn decree(picture: Mosaic?) { @state.empire.decree(picture) }

pub fn set_fox_loose(is_loose: Bool) {
  if is_loose { @state.let_fox_loose() } else { @state.send_fox_away() }
}

pub fn build(roads: [Road]) { @state.empire.build(roads) }

// ## The hunt

pub fn start_hunt() {
  @state.start_hunt(Lots.house(suspects.hiding_places(@routes)), Lots.blot())
}

action ask_to_accuse(house: Site) {
  skip if running

  name = @atlas.places[house].name
  is_sure = await dialog.confirm(
    "Accuse {name}?",
    detail: "That ends the hunt. If he's somewhere else, he escapes.",
    accept: "Accuse",
    decline: "Keep hunting",
    is_destructive: true,
  )
  if not is_sure { return }

  // Edicts go on arriving while the player thinks.
  if @suspected.has(house) {
    end_hunt(house)
  } else {
    toasts.show("{name} has just been cleared, so the hunt goes on.")
  }
}

pub fn end_hunt(accused: Site?) {
  @state.end_hunt(accused)
  @score.hunts += 1
  if @state.outcome?.is_caught == true { @score.catches += 1 }
}

// ## The player's choices

pub fn set_pace(wanted: Pace) { @pace = wanted }

pub fn choose_mischief(wanted: Mischief) { @chosen_mischief = wanted }

pub fn choose(town: Site) {
  if @network.is_seat(town) { @chosen_seat = town }
}

pub fn fit_to(canvas_size: Vec2) {
  if @lens.canvas_size != canvas_size { @lens.resize(canvas_size) }
}

pub fn move_lens(motion: Motion) { @lens.follow(motion) }

pub fn bring_into_view(site: Site) { @lens.bring_into_view(@atlas.at(site)) }
