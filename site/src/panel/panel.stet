// The panel beside the map.
import widgets/dialog
import widgets/toasts
import ../court/edicts { Mischief }
import ../court/empire { most_faulty }
import ../game { Pace }
import ../land/sites { province_count }
import ../land/surveyor
import ../rules/routes
import ./hunting { HuntReport, HuntStarter }
import ./picture { Picture }
import ./province { ProvinceReport }
import ./wording
import ./workshop { Workshop }

pub view Panel() {
  <aside>
    <hgroup>
      <h1>"Three Roads to Every Province"</h1>
      <p>
        "Every house recopies the edict. Each province flies what most of its copies say, tile by tile."
      </p>
    </hgroup>
    <EdictCard/>
    <ProvinceReport/>
    <Scribes/>
    <Roadworks/>
    <Timekeeping/>
  </aside>
  <dialog.ConfirmDialog/>
  <toasts.ToastList/>
}

view EdictCard() {
  var is_laying = false
  live edict = game.realm.edict
  live safe = game.realm.safe_count()
  live loyal = game.realm.provinces.count(province => province.report.verdict() == :exact)

  <section class="edict" aria-label="The edict">
    <Picture picture={@edict.picture} label="The emperor's edict"/>
    <div>
      <h2>"“{@edict.title}”"</h2>
      <p class="tally"><b>"{@loyal} of {province_count}"</b>" fly a true edict"</p>
      <p class="tally"><b>"{@safe} of {province_count}"</b>" have three roads"</p>
      <button class="link" on.click={@is_laying = true}>"Lay your own edict"</button>
    </div>
  </section>
  if @is_laying {
    <Workshop start={@edict.picture} on.close={@is_laying = false}/>
  }
}

view Scribes() {
  // It takes the focus when the button that had it goes.
  <section aria-label={if game.is_hunting { "The hunt" } else { "Mischief" }} tabindex="-1">
    if game.is_hunting {
      <HuntReport/>
    } else {
      <MischiefControls/>
      <HuntStarter/>
    }
  </section>
}

view MischiefControls() {
  <p><b>"Click a house"</b>" to spoil its copies in secret."</p>
  <div class="row">
    <div class="segmented" role="group" aria-label="Kind of mischief">
      for mischief in Mischief.all {
        <button
          aria-pressed={game.chosen_mischief == mischief}
          on.click={game.choose_mischief(mischief)}
        >
          if mischief == :smudge { "Smudge" } else { "Forge" }
        </button>
      }
    </div>
    <span class="stock faulty end">"{game.realm.mischief.size} of {most_faulty} faulty"</span>
  </div>
  <label>
    <input
      type="checkbox"
      role="switch"
      checked={game.state.fox is not none}
      on.change={game.set_fox_loose(checked)}
    />
    "Let the fox do the smudging"
  </label>
}

view Roadworks() {
  live stone = game.realm.network.stone
  live needed = surveyor.roads_needed(game.atlas, game.network, game.chosen_seat)
  live cost = surveyor.cost_of(@needed else [])

  <section aria-label="Roads">
    <p><b>"Drag between two sites"</b>" to build a road, or to tear one up for its stone."</p>
    <div class="row">
      <button
        class="primary"
        disabled={not 0 < @cost <= @stone}
        on.click={game.build(@needed else [])}
      >
        if @cost > 0 { "Surveyor's roads: {@cost} stone" } else { "No roads to survey" }
      </button>
      <span class="stock stone end">"{@stone} in store"</span>
    </div>
  </section>
}

view Timekeeping() {
  <footer class="row">
    <div class="segmented" role="group" aria-label="Pace">
      for pace in Pace.all {
        <button aria-pressed={game.pace == pace} on.click={game.set_pace(pace)}>
          {pace.label}
        </button>
      }
    </div>
    <button class="end" on.click={start_over()}>"New empire"</button>
  </footer>
}

action start_over() {
  skip if running

  if wording.about_leaving(game.is_hunting, game.has_changed_roads) is some(detail) {
    is_sure = await dialog.confirm(
      "Leave this empire?",
      detail: detail,
      accept: "Found a new one",
      decline: "Keep this one",
      is_destructive: true,
    )
    if not is_sure { return }
  }

  game.found_new_empire()
}
