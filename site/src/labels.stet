// What lies over the canvas: the provinces' names, which are buttons, the suspects' diamonds and
// the keyboard's cursor.
import browser
import shading { vec2 }
import ./game
import ./input/input { Cursor }
import ./input/pointer
import ./land/sites { province_count }
import ./rules/network { Site }
import ./spots

pub view Labels() {
  <div
    class="labels"
    style.--diamond-width="{spots.diamond_width}px"
    style.--small-diamond-width="{spots.small_diamond_width}px"
  >
    <Cursor/>
    for seat in 1..=province_count { <Label seat={seat}/> }
    for house in game.suspected { <Diamond house={house}/> }
  </div>
}

fn watch_size(seat: Site, name: HTMLElement) {
  ResizeObserver(_ => {
    box = name.get_bounding_client_rect()
    pointer.set_name_size(seat, vec2(F32(box.width), F32(box.height)))
  }).observe(name)
}

view Label(seat: Site) {
  live name = game.atlas.places[seat].name
  live at = spots.name_spot(game.atlas, game.lens, seat)

  <button
    class="label plain"
    style.left="{F64(@at.x)}px"
    style.top="{F64(@at.y)}px"
    aria-pressed={game.chosen_seat == seat}
    on.mount={watch_size(seat, element)}
    on.click={pointer.click_name(seat, event)}
  >
    {@name}
  </button>
}

// It isn't painted with the rings, since on a small map a province's name could cover it there. A
// pointer goes through it, to the house.
view Diamond(house: Site) {
  live at = spots.diamond_spot(game.atlas, game.lens, house)

  <svg
    class="suspect"
    viewBox="-10 -10 20 20"
    aria-hidden="true"
    style.left="{F64(@at.x)}px"
    style.top="{F64(@at.y)}px"
  >
    <path class="diamond" d="M0 -9 9 0 0 9 -9 0Z"/>
    <path d="M-2.2 -2A2.2 2.2 0 1 1 1 0Q0 0.5 0 1.5M0 4.3V4.4"/>
  </svg>
}
