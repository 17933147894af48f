// Turns presses on the canvas into changes to the game.
import shading { Vec2, vec2 }
import extra/gestures
import ./game
import ./paint/sketches { Drag }
import ./rules/network { Site }

// How far outside a site, in pixels on the canvas, a press still counts as on it.
const slack: F32 = 9

var pointers = gestures.Pointers.new()

// The site that a press began on. It becomes a drag once the pointer has moved.
var pressed: Site? = none
pub var drag: Drag? = none
pub var hovered: Site? = none

fn on_map(event: PointerEvent) -> Vec2 { game.lens.to_map(vec2(F32(event.x), F32(event.y))) }

// A drag is still heard once it has left the canvas, where no site can be seen.
fn site_under(event: PointerEvent) -> Site? {
  if not game.lens.shows(on_map(event)) { return none }
  game.atlas.site_near(on_map(event), slack / game.lens.scale())
}

pub fn press(event: PointerEvent) {
  if event.button != 0 { return }
  @pointers.press(event)
  @pressed = if @pointers.count() == 1 { site_under(event) } else { none }
  @drag = none
}

// A finger on a province's name can be half of a pinch. A tap there is left to the name's button.
pub fn press_label(event: PointerEvent) {
  if not event.touch { return }
  @pointers.press(event)
  (@pressed, @drag) = (none, none)
}

// A drag from a site lays a road, and any other drag or a pinch moves the map.
pub fn move(event: PointerEvent) {
  @hovered = site_under(event)
  motion = @pointers.move(event) else return
  if @pressed is some(from) {
    @drag = Drag {
      from,
      to: if @hovered == from { none } else { @hovered },
      pointer: on_map(event),
    }
  } else {
    game.move_lens(motion)
  }
}

pub fn lift(event: PointerEvent) {
  if @pointers.lift(event) { tap(event) }
  if @drag is some(held) and held.to is some(to) { game.work_between(held.from, to) }
  (@pressed, @drag) = (none, none)
}

fn tap(event: PointerEvent) {
  match site_under(event) {
    some(site) if game.network.is_house(site) => game.click_house(site)
    else => game.choose(game.atlas.town_ruling(on_map(event)))
  }
}

pub fn cancel(event: PointerEvent) {
  @pointers.cancel(event)
  forget()
}

pub fn leave() { @hovered = none }

// No site may be remembered once its pointer has gone, or its empire has.
pub fn forget() { (@pressed, @drag, @hovered) = (none, none, none) }
