// The canvas, and the loop that moves time on and draws each frame.
import browser
import ../game
import ../rules/foreman
import ../rules/weather { anniversary }
import ../scene/layout { Area }
import ../scene/roofer
import ../scene/scene
import ../scene/shapes { Pen }

// A hidden tab gets no frames, so a longer gap counts as this many seconds.
const longest_frame = 0.2

// Until work starts, the stage shows what the foreman would make.
live example = foreman.carry_out(game.request.commission)

fn animate(canvas: HTMLCanvasElement) {
  pen = canvas.get_context("2d") else return
  var last_frame = await Window.next_frame()
  loop {
    now = await Window.next_frame()
    game.pass_time(min((now - last_frame) / 1000.0, longest_frame))
    last_frame = now
    draw(pen, scene.fit(canvas, pen), now / 1000.0)
  }
}

fn draw(pen: Pen, seen: Area, seconds: F64) {
  match game.phase {
    :briefing => scene.draw(pen, seen, @example, anniversary, seconds)
    :working => draw_work(pen, seen, seconds)
    :unveiled => scene.draw(pen, seen, game.job, anniversary, seconds)
  }
}

fn draw_work(pen: Pen, seen: Area, seconds: F64) {
  scene.draw(pen, seen, game.job, game.job.today(), seconds)
  roofer.draw_ladder(pen, game.job.commission.roof)
  roofer.draw(pen, game.job, game.stride.progress, 0.0)
}

pub view Stage() {
  <div class="stage {game.phase.name}">
    <canvas
      role="img"
      aria-label="The town hall and its copper roof"
      on.pointerdown={if event.button == 0 { game.replace_panel() }}
      on.mount={await animate(element)}
    ></canvas>
  </div>
}
