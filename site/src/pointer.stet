// Turns presses on the canvas into changes to the game.
import shading { Vec2, vec2 }
import extra/gestures
import ./game
import ./rules/network { Site }

// How far outside a site, in pixels on the canvas, a press still counts as on it.
const slack: F32 = 9

var pointers = gestures.Pointers.new()

fn on_map(event: PointerEvent) -> Vec2 { game.lens.to_map(vec2(F32(event.x), F32(event.y))) }

fn site_under(event: PointerEvent) -> Site? {
  game.realm.atlas.site_near(on_map(event), slack / game.lens.scale())
}

pub fn press(event: PointerEvent) {
  if event.button == 0 { @pointers.press(event) }
}

pub fn move(event: PointerEvent) { _ = @pointers.move(event) }

pub fn lift(event: PointerEvent) {
  if not @pointers.lift(event) { return }
  match site_under(event) {
    some(site) if game.realm.network.is_house(site) => game.toggle_mischief(site)
    else => game.choose(game.realm.atlas.town_ruling(on_map(event)))
  }
}

pub fn cancel(event: PointerEvent) { @pointers.cancel(event) }
