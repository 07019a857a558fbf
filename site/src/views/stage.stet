// The canvas, and the loop that moves time on and draws each frame.
import browser
import ../game
import ../rules/foreman
import ../scene/layout { Area }
import ../saved
import ../scene/marks
import ../scene/roofer
import ../scene/scene
import ../scene/shapes { Pen }

// A hidden tab gets no frames, so a longer gap counts as this many seconds.
const longest_frame = 0.2

// Until work starts, the stage shows what the foreman would make.
live example = foreman.carry_out(game.request.commission)

fn animate(canvas: HTMLCanvasElement) {
  pen = canvas.get_context("2d") else return
  var last_frame = await Window.next_frame()
  loop {
    now = await Window.next_frame()
    game.pass_time(min((now - last_frame) / 1000.0, longest_frame))
    last_frame = now
    draw(pen, scene.fit(canvas, pen), if game.prefers_stillness { 0.0 } else { now / 1000.0 })
  }
}

fn draw(pen: Pen, seen: Area, seconds: F64) {
  match game.phase {
    :briefing => scene.draw(pen, seen, @example, game.lapse.day, seconds)
    :working => draw_work(pen, seen, seconds)
    :unveiled => scene.draw(pen, seen, game.job, game.lapse.day, seconds)
  }
}

fn draw_work(pen: Pen, seen: Area, seconds: F64) {
  roof = game.job.commission.roof
  scene.draw(pen, seen, game.job, game.job.today(), seconds)
  if game.job.stop().place.panel is some(panel) {
    marks.draw_outline(pen, layout.panel_area(roof, panel))
  }

  for panel, outlook in game.outlooks {
    area = layout.panel_area(roof, panel)
    marks.draw_outlook(pen, area, game.job.panels[panel], outlook, saved.shows_hints)
  }

  if game.strike is some(strike) {
    marks.draw_sparks(pen, layout.panel_area(roof, strike.panel), strike.age)
  }

  roofer.draw_ladder(pen, roof)
  roofer.draw(pen, game.job, game.stride.progress, 1.0 - (game.strike?.age else 1.0))
}

pub view Stage() {
  <div class="stage {game.phase.name}">
    <canvas
      role="img"
      aria-label="The town hall and its copper roof"
      on.pointerdown={if event.button == 0 { game.replace_panel() }}
      on.mount={await animate(element)}
    ></canvas>
  </div>
}
