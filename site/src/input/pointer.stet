// Turns presses on the map, or on the names over it, into changes to the game.
import shading { Vec2, vec2 }
import extra/gestures
import ../drag { Drag }
import ../game
import ../rules/network { Site }
import ./aim { Target }
import ./double_clicks

var pointers = gestures.Pointers.new()
var name_sizes = Map<Site, Vec2>()

// Whether the last press began on a province's name, whose button then gets its click.
var is_for_name = false

// The site that a press began on. It becomes a drag once the pointer has moved.
var pressed: Site? = none

// These are points of the canvas and not sites, since the map can move under a still pointer.
var pointed_at: Vec2? = none
var dragged_to: Vec2? = none

// The site that a click would go to.
pub live hovered = @pressed else @pointed_at.map(at => target_at(at))?.as_site()

pub live drag = match (@pressed, @dragged_to) {
  (some(from), some(at)) =>
    some(Drag(from, aim.site_at(game.atlas, game.lens, at), game.lens.to_map(at)))
  else => none
}

pub fn set_name_size(seat: Site, size: Vec2) { @name_sizes[seat] = size }

fn position_of(event: PointerEvent) -> Vec2 { vec2(F32(event.x), F32(event.y)) }

fn target_at(at: Vec2) -> Target { aim.target_at(game.atlas, game.lens, @name_sizes, at) }

pub fn press(event: PointerEvent) {
  if event.button != 0 or double_clicks.is_second_half(event) { return }
  target = target_at(position_of(event))
  (@is_for_name, @pointed_at) = (target is :name, position_of(event))

  // A finger on a name can still pan the map, or be half of a pinch.
  if @is_for_name and not event.touch { return }
  @pointers.press(event)
  @pressed = if @pointers.count() == 1 { target.as_site() } else { none }
  @dragged_to = none
}

// A drag from a site lays a road, and any other drag or a pinch moves the map.
pub fn move(event: PointerEvent) {
  // The hint mustn't offer a click that would be dropped.
  @pointed_at = if double_clicks.is_second_half(event) { none } else { position_of(event) }
  motion = @pointers.move(event) else return
  if @pressed is none { game.move_lens(motion) } else { @dragged_to = position_of(event) }
}

pub fn lift(event: PointerEvent) {
  if @pointers.lift(event) and not @is_for_name { tap(event) }
  if @drag is some(held) { game.let_go(held) }
  (@pressed, @dragged_to) = (none, none)
}

fn tap(event: PointerEvent) {
  match @pressed {
    some(site) => game.click(site)
    none => game.choose(game.atlas.town_ruling(game.lens.to_map(position_of(event))))
  }
}

// A browser follows a tap with a click. During a hunt that could land on the question that the tap
// has just opened, so it's dropped, unless a name is waiting for it.
pub fn end_touch(event: BasicEvent) {
  if game.is_hunting and not @is_for_name { event.prevent_default() }
}

// A name also gets the clicks that were aimed at a site beside it. One that a key makes has no
// count.
pub fn click_name(seat: Site, event: PointerEvent) {
  if @is_for_name or event.click_count == 0 { game.choose(seat) }
}

pub fn turn_wheel(event: PointerEvent) { game.move_lens(gestures.wheel(event, always_zooms: true)) }

pub fn cancel(event: PointerEvent) {
  @pointers.cancel(event)
  forget()
}

pub fn leave() { @pointed_at = none }

// No site may be remembered once its pointer has gone, or its empire has.
pub fn forget() { (@pressed, @dragged_to, @pointed_at) = (none, none, none) }
