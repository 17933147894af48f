// Helpers that press and drag, with the mouse or with fingers.
import shading { Vec2 }
import test_tabs { BrowserTab, css, wait }
import ../land/atlas { Atlas }
import ./empires { site_named }
import ./places { on_canvas }

// These two press a point of the window, whatever is there.
pub fn tap_at(tab: BrowserTab, at: (F64, F64)) {
  tab.finger_down(css("main"), at.0, at.1)
  tab.finger_up()
}

pub fn click_at(tab: BrowserTab, at: (F64, F64)) {
  tab.point_at(css("main"), at.0, at.1)
  tab.pointer_down()
  tab.pointer_up()
}

pub fn point_to(tab: BrowserTab, on_map: Vec2) {
  (x, y) = on_canvas(tab, on_map)
  tab.point_at(css("canvas"), x, y)
}

pub fn click_on(tab: BrowserTab, on_map: Vec2) {
  point_to(tab, on_map)
  tab.pointer_down()
  tab.pointer_up()
}

// Drags from one point to another, and keeps the button down.
pub fn drag_to(tab: BrowserTab, from: Vec2, to: Vec2) {
  point_to(tab, from)
  tab.pointer_down()
  point_to(tab, from.mix(to, 0.5))
  point_to(tab, to)
  wait(20ms)
}

// Builds or tears up the road between two sites.
pub fn drag_between(tab: BrowserTab, atlas: Atlas, one: Str, other: Str) {
  drag_to(tab, atlas.at(site_named(atlas, one)), atlas.at(site_named(atlas, other)))
  tab.pointer_up()
}
