// Hands the page's events to the pointer and the keyboard, and says which of the two counts.
import page
import ../game
import ./double_clicks
import ./keyboard
import ./pointer

// The mouse, its wheel and a finger are all the pointer.
type Device = pointer | cursor

var last_used = Device.pointer
var is_cursor_behind_dialog = false

live follows_cursor = keyboard.has_focus and @last_used == :cursor

// The hint tells what the next click or Enter would do, so it's about the device that was used
// last.
pub live hinted_site = if @follows_cursor { some(keyboard.cursor) } else { pointer.hovered }
pub live hinted_drag = if @follows_cursor { keyboard.drag } else { pointer.drag }

// The picture shows a drag for as long as it's held. So the cursor's stays when the mouse only
// takes the hint, since Enter would still finish it. If both are held, it shows the pointer's.
pub live sketched_drag = pointer.drag else keyboard.drag

// Drops every site that's being pointed at or held.
pub fn forget() {
  pointer.forget()
  keyboard.forget()
}

// The whole page. Moving or lifting a pointer is a use of it, even over the panel or a dialog.
pub view PageInput(children: view()) {
  <main
    class="dark"
    on.pointermove={@last_used = :pointer}
    on.pointerup={
      @last_used = :pointer
      double_clicks.note_lift(event)
    }
    // The focus stays where a closing dialog has put it, and no words are selected.
    on.mousedown={if double_clicks.is_second_half(event) { event.prevent_default() }}
    on.keydown={keyboard.steer(event)}
  >
    children()
  </main>
}

// The canvas, and whatever lies over it.
pub view MapInput(children: view()) {
  <div
    class="map"
    class.on-site={pointer.hovered is not none}
    on.wheel.prevent={
      @last_used = :pointer
      pointer.turn_wheel(event)
    }
    on.pointerdown={pointer.press(event)}
    on.pointermove={pointer.move(event)}
    on.pointerup={pointer.lift(event)}
    on.touchend={pointer.end_touch(event)}
    on.pointerleave={pointer.leave()}
    on.pointercancel={pointer.cancel(event)}
  >
    children()
  </div>
}

// It only shows while it has the focus, and a pointer goes through it.
pub view Cursor() {
  live place = game.atlas.places[keyboard.cursor]
  live at = game.lens.to_canvas(@place.middle())

  <button
    class="cursor plain"
    aria-label="Map cursor, on {@place.name}"
    aria-describedby="keys"
    style.left="{F64(@at.x)}px"
    style.top="{F64(@at.y)}px"
    style.width="{F64((@place.radius() + 8) * 2 * game.lens.scale())}px"
    on.mount={blur_cursor()}
    on.focus={focus_cursor()}
    on.blur={blur_cursor()}
    on.keydown={press_on_cursor(event)}
    on.click={keyboard.click()}
  ></button>
}

// Coming to the cursor is a use of it, unless a dialog has just given it back the focus.
fn focus_cursor() {
  if not @is_cursor_behind_dialog { @last_used = :cursor }
  keyboard.focus()
}

fn blur_cursor() {
  @is_cursor_behind_dialog = page.exists("dialog")
  keyboard.blur()
}

// A shortcut is the browser's, and no use of the cursor.
fn press_on_cursor(event: KeyEvent) {
  if event.ctrl or event.alt or event.meta { return }
  @last_used = :cursor
  keyboard.press(event)
}
