// The provinces' names, which are buttons laid over the canvas.
import shading { vec2 }
import ./game
import ./land/sites { province_count }
import ./rules/network { Site }

pub view Labels() {
  for seat in 1..=province_count { <Label seat={seat}/> }
}

view Label(seat: Site) {
  live name = game.realm.atlas.places[seat].name
  live at = game.lens.to_canvas(game.realm.atlas.at(seat) + vec2(0, 15))

  <button
    class="label plain"
    style.left="{F64(@at.x)}px"
    style.top="{F64(@at.y)}px"
    aria-pressed={game.chosen_seat == seat}
    on.click={game.choose(seat)}
  >
    {@name}
  </button>
}
