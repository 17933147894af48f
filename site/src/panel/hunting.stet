// The panel's part in a hunt: starting one, its suspects, how it ended, and the score.
import ../game
import ../input/keyboard
import ../land/atlas { Atlas }
import ../rules/network { Site }
import ../rules/suspects
import ./wording

// Any more suspects than this are only counted.
const most_listed = 8

fn listed(atlas: Atlas, suspected: [Site]) -> List<Site> {
  if suspected.size > most_listed {
    []
  } else {
    suspected.sorted_by(house => atlas.places[house].name)
  }
}

// The cursor goes too, since the map would pan back to it when it next got the focus.
fn point_out(house: Site) {
  keyboard.go_to(house)
  Window.scroll_into_view("outcome")
}

pub view HuntStarter() {
  <div class="row">
    <button class="small" disabled={game.routes.is_empty()} on.click={game.start_hunt()}>
      "Hunt a hidden scribe"
    </button>
    <Score/>
  </div>
  if game.state.outcome is some(outcome) {
    <p
      id="outcome"
      class="outcome"
      class.caught={outcome.is_caught}
      role="status"
      on.mount={point_out(outcome.house)}
    >
      {wording.about_outcome(outcome.is_caught, game.atlas.places[outcome.house].name)}
    </p>
  }
}

pub view HuntReport() {
  live count = game.suspected.size
  live houses = listed(game.atlas, game.suspected)

  <div class="row">
    <p class="count" role="status"><b>{@count.with_noun("suspect", "suspects")}</b></p>
    <Score/>
    <button class="small end" on.click={game.end_hunt(none)}>"Give up"</button>
  </div>
  <p>"A true copy clears its route, and a spoiled one clears every other house."</p>
  if not @houses.is_empty() {
    <div class="row suspects">
      for house in @houses {
        <button class="small" on.click={game.click(house)}>{game.atlas.places[house].name}</button>
      }
    </div>
  }
  if @count > 1 and suspects.go_together(game.routes, game.suspected) {
    <p class="advice">
      "These routes can't tell them apart. Try building a road, or tearing one up."
    </p>
  }
}

view Score() {
  if game.score.hunts > 0 {
    <span class="score">"Caught {game.score.catches} of {game.score.hunts}"</span>
  }
}
