// The words that lie over the canvas: the provinces' names, which are buttons, and a hint.
import shading { vec2 }
import ./game
import ./land/sites { province_count }
import ./court/works
import ./panel/hints
import ./pointer
import ./rules/network { Site }

// Their layer is just the canvas's size, so a finger has the same position on both.
pub view Labels() {
  <div
    class="labels"
    on.pointerdown={pointer.press_label(event)}
    on.pointermove={if event.touch { pointer.move(event) }}
    on.pointerup={pointer.cancel(event)}
    on.pointercancel={pointer.cancel(event)}
  >
    for seat in 1..=province_count { <Label seat={seat}/> }
  </div>
}

view Label(seat: Site) {
  live name = game.atlas.places[seat].name
  live at = game.lens.to_canvas(game.atlas.at(seat) + vec2(0, 15))

  <button
    class="label plain"
    style.left="{F64(@at.x)}px"
    style.top="{F64(@at.y)}px"
    aria-pressed={game.chosen_seat == seat}
    on.click={game.choose(seat)}
  >
    {@name}
  </button>
}

pub view Hint() {
  live text = match (pointer.drag, pointer.hovered) {
    (some(drag), _) => match drag.to {
      some(to) => hints.about_works(works.between(game.realm, drag.from, to))
      none => "Drag to the end of a dotted line to build a road."
    }
    (none, some(site)) => hints.about_site(game.state, site, game.chosen_mischief)
    (none, none) => hints.about_empire(game.realm)
  }

  <p class="hint" role="status">{@text}</p>
}
