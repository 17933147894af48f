// The page: it finds a GPU, and moves and paints the empire on each frame.
import browser
import gpu
import graphics
import shading { vec2 }
import widgets/dialog
import ./court/world { World }
import ./game
import ./hint/strip { Hint }
import ./input/input { MapInput, PageInput }
import ./labels { Labels }
import ./lots { FairLots, Lots }
import ./paint/scene { Focus, Scene }
import ./panel/panel { Panel }

// Nobody is accused unless the player has been asked, and has said yes.
claim before World.end_hunt(accused: accused) { accused is none or dialog.confirm returned true }

with Lots = FairLots {}

var screen: HTMLCanvasElement? = none
var has_gpu: Bool? = none

// A browser may take its GPU away, as after a long sleep, and then have none for a while.
task find_gpu {
  loop {
    @has_gpu = await gpu.start()
    if @has_gpu == true {
      await gpu.lost()
      @has_gpu = none
    }

    await sleep(2s)
  }
}

task play {
  run while @has_gpu == true and @screen is some(canvas)
  restart on game.seed

  var picture = Scene(game.realm)
  var last_frame = await Window.next_frame()
  loop {
    now = await Window.next_frame()

    // A hidden tab gets no frames, so the gap is limited.
    seconds = min((now - last_frame) / 1000.0, 0.25)
    last_frame = now
    graphics.resize_to_display(canvas)
    game.fit_to(vec2(F32(max(canvas.client_width, 1)), F32(max(canvas.client_height, 1))))
    game.advance(seconds)

    // The picture keeps up with a fast game, and still answers a click in a paused one.
    picture.follow(game.state, F32(seconds * max(game.pace.speed, 1.0)))
    focus = Focus { chosen_seat: game.chosen_seat, drag: input.sketched_drag }
    picture.draw(canvas, game.state, focus, game.lens)
  }
}

view Page() {
  <PageInput>
    <div class="stage">
      <MapView/>
      if @has_gpu == true { <Hint/> }
    </div>
    <Panel/>
  </PageInput>
}

view MapView() {
  <MapInput>
    <canvas
      role="img"
      aria-label="A map of the empire, with riders carrying the edict from the capital to ten provinces"
      on.mount={@screen = element}
    ></canvas>
    if @has_gpu == true { <Labels/> }
    if @has_gpu == false { <p class="no-gpu">"This page needs WebGPU."</p> }
  </MapInput>
}
