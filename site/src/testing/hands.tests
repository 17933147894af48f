// Helpers that press and drag, with the mouse or with fingers.
import shading { Vec2 }
import test_tabs { BrowserTab, css, wait }
import ../land/atlas { Atlas }
import ./empires { spot_of }
import ./places { on_canvas }

pub type Hand = on_mouse | on_screen(finger: Int)

pub const mouse = Hand.on_mouse
pub const finger = Hand.on_screen(1)
pub const other_finger = Hand.on_screen(2)

// ## At points of an element
// `on` selects the element. The map, its canvas and `main` all begin at the window's top left. A
// step fails if something else is at the point, though a drag may go anywhere.

pub fn Hand.move_to(self, tab: BrowserTab, at: Vec2, on: Str = ".map") {
  match self {
    :on_mouse => tab.point_at(css(on), at.x, at.y)
    :on_screen(number) => tab.finger_move(css(on), at.x, at.y, finger: number)
  }
}

pub fn Hand.put_down(self, tab: BrowserTab, at: Vec2, on: Str = ".map") {
  match self {
    :on_mouse => {
      @move_to(tab, at, on: on)
      tab.pointer_down()
    }
    :on_screen(number) => tab.finger_down(css(on), at.x, at.y, finger: number)
  }
}

pub fn Hand.lift(self, tab: BrowserTab) {
  match self {
    :on_mouse => tab.pointer_up()
    :on_screen(number) => tab.finger_up(finger: number)
  }
}

// A click or a tap.
pub fn Hand.press(self, tab: BrowserTab, at: Vec2, on: Str = ".map") {
  @put_down(tab, at, on: on)
  @lift(tab)
}

pub fn Hand.drag(self, tab: BrowserTab, from: Vec2, to: Vec2) {
  @put_down(tab, from)
  @move_to(tab, to)
  @lift(tab)
}

pub fn Hand.press_button(self, tab: BrowserTab, label: Str) {
  if self == mouse { tab.click(label) } else { tab.tap(label) }
}

// ## With the mouse, at points of the map
// The whole map has to be showing, and no name may lie over the point.

pub fn point_to(tab: BrowserTab, on_map: Vec2) {
  mouse.move_to(tab, on_canvas(tab, on_map), on: "canvas")
}

pub fn click_on(tab: BrowserTab, on_map: Vec2) {
  mouse.press(tab, on_canvas(tab, on_map), on: "canvas")
}

// It keeps the button down, and waits for a frame to show the sketch.
pub fn sketch_road(tab: BrowserTab, from: Vec2, to: Vec2) {
  mouse.put_down(tab, on_canvas(tab, from), on: "canvas")
  for on_map in [from.mix(to, 0.5), to] { point_to(tab, on_map) }
  wait(20ms)
}

// Builds or tears up the road between two sites.
pub fn drag_between(tab: BrowserTab, atlas: Atlas, one: Str, other: Str) {
  sketch_road(tab, spot_of(atlas, one), spot_of(atlas, other))
  mouse.lift(tab)
}
