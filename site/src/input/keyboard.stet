// Turns keys into changes to the game. A cursor goes from site to site, and does what a pointer
// can.
import shading { Vec2, vec2 }
import extra/gestures
import ../drag { Drag }
import ../game
import ../rules/network { Site, capital }

pub var cursor: Site = capital
pub var has_focus = false
var road_start: Site? = none

pub live drag = @road_start.map(from => Drag(from, @cursor, game.atlas.at(@cursor)))

table direction_of(key: Str) -> Vec2? {
  "ArrowLeft"  => vec2(-1, 0)
  "ArrowRight" => vec2(1, 0)
  "ArrowUp"    => vec2(0, -1)
  "ArrowDown"  => vec2(0, 1)
  else         => none
}

// The zoom keys work wherever the focus is. The arrows only pan if no control has it.
pub fn steer(event: KeyEvent) {
  size = game.lens.canvas_size
  motion = gestures.key(KeyEvent { ..event, target_is_self: true }, size.x, size.y) else return
  if motion.scale == 1.0 and not event.target_is_self { return }
  game.move_lens(motion)
  if @has_focus { game.bring_into_view(@cursor) }
}

// A key that's pressed on the cursor. Enter and Space arrive as a click.
pub fn press(event: KeyEvent) {
  if direction_of(event.key) is some(direction) {
    event.prevent_default()
    go_to(game.atlas.site_toward(@cursor, direction) else return)
  } else if event.key is "r" | "R" {
    @road_start = @cursor
  } else if event.key == "Escape" {
    @road_start = none
  }
}

pub fn go_to(site: Site) {
  @cursor = site
  game.bring_into_view(site)
}

pub fn click() {
  if @drag is some(held) {
    game.let_go(held)
    @road_start = none
  } else {
    game.click(@cursor)
  }
}

pub fn focus() {
  @has_focus = true
  game.bring_into_view(@cursor)
}

pub fn blur() { (@has_focus, @road_start) = (false, none) }

pub fn forget() { (@cursor, @road_start) = (capital, none) }
