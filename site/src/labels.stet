// What lies over the canvas: the provinces' names, which are buttons, the suspects' marks and the
// keyboard's cursor.
import browser
import shading { clamp, vec2 }
import ./game
import ./input/aim
import ./input/input { Cursor }
import ./input/pointer
import ./land/sites { province_count }
import ./paint/marks
import ./rules/network { Site }

pub view Labels() {
  <div class="labels">
    <Cursor/>
    for seat in 1..=province_count { <Label seat={seat}/> }
    for house in game.suspected { <SuspectMark house={house}/> }
  </div>
}

fn watch_size(seat: Site, name: HTMLElement) {
  ResizeObserver(_ => {
    box = name.get_bounding_client_rect()
    pointer.set_name_size(seat, vec2(F32(box.width), F32(box.height)))
  }).observe(name)
}

view Label(seat: Site) {
  live name = game.atlas.places[seat].name
  live at = aim.name_spot(game.atlas, game.lens, seat)

  <button
    class="label plain"
    style.left="{F64(@at.x)}px"
    style.top="{F64(@at.y)}px"
    aria-pressed={game.chosen_seat == seat}
    on.mount={watch_size(seat, element)}
    on.click={pointer.click_name(seat, event)}
  >
    {@name}
  </button>
}

// It isn't painted with the rings, since on a small map a province's name could cover it there. A
// pointer goes through it, to the house.
view SuspectMark(house: Site) {
  // It stands on the roof, and sinks as the map shrinks, so that it stays inside any ring.
  live height = 5 + clamp(marks.ring_radius - 11 / game.lens.scale(), 0, 17)
  live at = game.lens.to_canvas(game.atlas.at(house) - vec2(0, @height))

  <svg
    class="suspect"
    viewBox="-10 -10 20 20"
    aria-hidden="true"
    style.left="{F64(@at.x)}px"
    style.top="{F64(@at.y)}px"
  >
    <path class="diamond" d="M0 -9 9 0 0 9 -9 0Z"/>
    <path d="M-2.2 -2A2.2 2.2 0 1 1 1 0Q0 0.5 0 1.5M0 4.3V4.4"/>
  </svg>
}
