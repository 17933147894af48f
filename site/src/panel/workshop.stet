// A dialog in which the player lays the tiles of an edict of their own.
import widgets/dialog
import ../game
import ../paint/tiles
import ../rules/mosaic { Glaze, Mosaic, Tile, side }
import ./picture { css_color }

// A gap is left out, so that it always means that the copies disagreed.
const glazes: List<Glaze> = Glaze.all.filter(glaze => glaze != :bare)

// What the player has laid. It outlasts the dialog and the empire.
var laid: Mosaic? = none

// Until a tile has been laid, the draft is the edict that was current when the dialog opened.
pub view Workshop(start: Mosaic, on.close) {
  var pattern = start
  var held = Glaze.vermilion
  live draft = @laid else @pattern

  fn lay(tile: Tile) {
    var picture = @draft
    picture.tiles[tile] = @held
    @laid = picture
  }

  <dialog.Dialog aria-label="Lay an edict" class="workshop" on.close={on.close()}>
    <h2>"Lay an edict of your own"</h2>
    <div class="glazes" role="group" aria-label="Glaze">
      for glaze in glazes {
        <Swatch
          glaze={glaze}
          aria-label={glaze.name}
          aria-pressed={@held == glaze}
          on.click={@held = glaze}
        />
      }
    </div>
    <div class="draft">
      for tile, glaze in @draft.tiles key tile {
        <Swatch
          glaze={glaze}
          aria-label="Row {tile / side + 1}, column {tile % side + 1}"
          on.click={lay(tile)}
        />
      }
    </div>
    <footer class="row">
      <button class="ghost" on.click={@laid = Mosaic.plain(@held)}>"Fill"</button>
      <button
        class="end"
        on.click={
          game.decree(none)
          on.close()
        }
      >
        "Leave it to the emperor"
      </button>
      <button
        class="primary"
        on.click={
          game.decree(@draft)
          on.close()
        }
      >
        "Send"
      </button>
    </footer>
  </dialog.Dialog>
}

view Swatch(glaze: Glaze, ...button) {
  color = css_color(tiles.color_code(glaze))
  <button class="swatch plain" style.background-color="{color}" ...></button>
}
