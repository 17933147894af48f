// The first half of a double click or tap can close a dialog, and leave the second half to whatever
// was behind it. Stet drops that if it's a control, but the map has to ask.
import page

// A desktop allows this long between two clicks, and a finger may stray this many pixels.
const longest_gap_ms = 500.0
const widest_gap = 24.0

data Lift { x: F64, y: F64, time_stamp: F64 }

// The end of the last press on a dialog.
var on_dialog: Lift? = none

pub fn note_lift(event: PointerEvent) {
  if page.exists("dialog") {
    @on_dialog = Lift { x: event.client_x, y: event.client_y, time_stamp: event.time_stamp }
  }
}

// Whether a press here and now would be such a second half. It goes by the events' own times, since
// founding an empire can hold one up.
pub fn is_second_half(event: PointerEvent) -> Bool {
  first = @on_dialog else return false
  event.time_stamp - first.time_stamp <= longest_gap_ms
    and (event.client_x - first.x).hypot(event.client_y - first.y) <= widest_gap
    and not page.exists("dialog")
}
