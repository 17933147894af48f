// The chosen province: its routes, the copies that it last compared, and what it made of them.
import ../game
import ../paint/marks
import ../rules/network { Site }
import ../rules/routes
import ./picture { Picture, css_color }
import ./wording

// A copy is underlined like its route's ribbon, or in gray if that route is no longer used.
fn color_code(route: Size?) -> u32 {
  if route is some(index) { marks.route_color_codes[index] } else { 0x8f8a80 }
}

pub view ProvinceReport() {
  live name = game.atlas.places[game.chosen_seat].name
  live plan = game.realm.province(game.chosen_seat).plan
  live report = game.realm.province(game.chosen_seat).report

  <section class="province" aria-label="Chosen province">
    <h2>{@name}</h2>
    <div class="vote">
      for index in 0..routes.wanted {
        if @report.copies.get(index) is some(received) {
          underline = css_color(color_code(@report.route_of(index, @plan)))
          <div class="copy" style.border-color="{underline}">
            <Picture picture={received} label="Copy {index + 1}"/>
          </div>
        } else {
          <div class="copy missing">
            if index < @plan.routes.size { "on its way" } else { "no route" }
          </div>
        }
      }
      <span aria-hidden="true">"→"</span>
      <Picture picture={@report.belief} label="What {@name} believes"/>
    </div>
    <p class="belief {@report.verdict().name}">
      {wording.about_belief(@report)}
      if wording.about_delay(@report, @plan, game.realm.edict.picture) is some(reason) {
        " {reason}"
      }
    </p>
    <p class="routes">{wording.about_routes(@plan)}</p>
    <HouseButtons houses={@plan.nearest_bottleneck}/>
    if wording.about_other_houses(@plan) is some(words) {
      <div class="others">
        <p>{words}</p>
        <HouseButtons houses={@plan.other_houses}/>
      </div>
    }
  </section>
}

view HouseButtons(houses: [Site]) {
  <div class="row bottleneck">
    for house in houses {
      <button
        class="small"
        aria-pressed={game.realm.mischief.has(house)}
        disabled={not game.can_click(house)}
        on.click={game.click(house)}
      >
        {game.atlas.places[house].name}
      </button>
    }
  </div>
}
