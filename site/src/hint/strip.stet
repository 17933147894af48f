// The strip below the map, which has the hint and the line about the cursor's keys.
import ../game
import ../input/input
import ../input/keyboard
import ./hints

pub view Hint() {
  live text = match (input.hinted_drag, input.hinted_site) {
    (some(drag), _) => hints.about_works(drag.works(game.realm))
    (none, some(site)) => hints.about_site(game.state, site, game.chosen_mischief)
    (none, none) => hints.about_empire(game.realm)
  }

  // The longest words are there unseen, and keep the strip at one height.
  <div class="caption">
    <p class="longest">"{hints.longest(game.atlas)} {hints.about_keys(is_dragging: false)}"</p>
    <p class="words">
      <span class="hint" role="status">{@text}</span>
      " "
      <span id="keys" class="keys">{hints.about_keys(is_dragging: keyboard.drag is not none)}</span>
    </p>
  </div>
}
