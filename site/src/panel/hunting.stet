// The panel's part in a hunt: starting one, its suspects, how it ended, and the score.
import ../game
import ../rules/suspects
import ./wording

// Any more suspects than this are only counted.
const most_listed = 8

pub view HuntStarter() {
  <div class="row">
    <button class="small" disabled={game.routes.is_empty()} on.click={game.start_hunt()}>
      "Hunt a hidden scribe"
    </button>
    <Score/>
  </div>
  if game.state.outcome is some(outcome) {
    <p class="outcome" class.caught={outcome.is_caught} role="status">
      {wording.about_outcome(outcome.is_caught, game.atlas.places[outcome.house].name)}
    </p>
  }
}

pub view HuntReport() {
  live count = game.suspected.size

  <div class="row">
    <p class="count" role="status"><b>{@count.with_noun("suspect", "suspects")}</b></p>
    <Score/>
    <button class="small end" on.click={game.end_hunt(none)}>"Give up"</button>
  </div>
  <p>"A true copy clears its route, and a spoiled one clears every other house."</p>
  if @count <= most_listed {
    <div class="row suspects">
      for house in game.suspected.sorted_by(house => game.atlas.places[house].name) {
        <button class="small">{game.atlas.places[house].name}</button>
      }
    </div>
  }
  if @count > 1 and suspects.go_together(game.routes, game.suspected) {
    <p class="advice">
      "These routes can't tell them apart. Try building a road, or tearing one up."
    </p>
  }
}

view Score() {
  if game.score.hunts > 0 {
    <span class="score">"Caught {game.score.catches} of {game.score.hunts}"</span>
  }
}
