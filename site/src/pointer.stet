// Turns presses on the map, or on the names over it, into changes to the game.
import shading { Vec2, vec2 }
import extra/gestures
import ./aim { Target }
import ./double_clicks
import ./game
import ./paint/sketches { Drag }
import ./rules/network { Site }

var pointers = gestures.Pointers.new()
var name_sizes = Map<Site, Vec2>()

// Whether the last press began on a province's name, whose button then gets its click.
pub var is_for_name = false

// The site that a press began on. It becomes a drag once the pointer has moved.
var pressed: Site? = none
pub var drag: Drag? = none
pub var hovered: Site? = none

pub fn set_name_size(seat: Site, size: Vec2) { @name_sizes[seat] = size }

fn position_of(event: PointerEvent) -> Vec2 { vec2(F32(event.x), F32(event.y)) }

fn on_map(event: PointerEvent) -> Vec2 { game.lens.to_map(position_of(event)) }

fn target_of(event: PointerEvent) -> Target {
  aim.target_at(game.atlas, game.lens, @name_sizes, position_of(event))
}

pub fn press(event: PointerEvent) {
  if event.button != 0 or double_clicks.is_second_half(event) { return }
  target = target_of(event)
  @is_for_name = target is :name

  // A finger on a name can still pan the map, or be half of a pinch.
  if @is_for_name and not event.touch { return }
  @pointers.press(event)
  @pressed = if @pointers.count() == 1 { target.as_site() } else { none }
  @drag = none
}

// A drag from a site lays a road, and any other drag or a pinch moves the map.
pub fn move(event: PointerEvent) {
  // The hint mustn't offer a click that would be dropped.
  @hovered = if double_clicks.is_second_half(event) { none } else { target_of(event).as_site() }
  motion = @pointers.move(event) else return
  if @pressed is some(from) {
    to = aim.site_at(game.atlas, game.lens, position_of(event))
    @drag = Drag { from, to: if to == from { none } else { to }, pointer: on_map(event) }
  } else {
    game.move_lens(motion)
  }
}

pub fn lift(event: PointerEvent) {
  if @pointers.lift(event) and not @is_for_name { tap(event) }
  if @drag is some(held) and held.to is some(to) { game.work_between(held.from, to) }
  (@pressed, @drag) = (none, none)
}

fn tap(event: PointerEvent) {
  match @pressed {
    some(site) if game.network.is_house(site) => game.click_house(site)
    some(town) => game.choose(town)
    none => game.choose(game.atlas.town_ruling(on_map(event)))
  }
}

pub fn cancel(event: PointerEvent) {
  @pointers.cancel(event)
  forget()
}

pub fn leave() { @hovered = none }

// No site may be remembered once its pointer has gone, or its empire has.
pub fn forget() { (@pressed, @drag, @hovered) = (none, none, none) }
