// The canvas, and the loop that moves time on and draws each frame.
import browser
import ../century
import ../game
import ../keys
import ../letter
import ../playback
import ../rules/foreman
import ../rules/job { Job }
import ../rules/panel { Panel }
import ../rules/stride { longest_frame }
import ../rules/weather { anniversary }
import ../saved
import ../scene/layout { Area, Point }
import ../scene/marks
import ../scene/roofer
import ../scene/scene
import ../scene/shapes { Pen }
import ../scene/water
import ../studio

// Until work starts, the stage shows what the foreman would make.
live example = foreman.carry_out(letter.commission else panic("a roof with no baffles has a cross"))
live draft_example = foreman.carry_out(studio.draft)

// That would give away his baffles, so planning shows the old roof under the player's own.
live old_roof = Job(letter.planning.request.commission.blank_on(letter.planning.roof))

// Where each pointer that's painting was last seen, by its id.
var brush_tips = Map<Int, Point>()

fn animate(canvas: HTMLCanvasElement) {
  pen = canvas.get_context("2d") else return
  var last_frame = await Window.next_frame()
  loop {
    now = await Window.next_frame()
    game.pass_time(((now - last_frame) / 1000.0).clamp(0.0, longest_frame))
    last_frame = now
    draw(pen, scene.fit(canvas, pen), if playback.prefers_stillness { 0.0 } else { now / 1000.0 })
  }
}

fn draw(pen: Pen, seen: Area, seconds: F64) {
  match game.phase {
    :briefing => scene.draw(pen, seen, @example, playback.lapse.day, seconds)
    :planning => draw_planning(pen, seen, seconds)
    :working => draw_work(pen, seen, seconds)
    :unveiled => scene.draw(pen, seen, century.job, playback.lapse.day, seconds)
    :designing => draw_draft(pen, seen, seconds)
  }
}

fn draw_planning(pen: Pen, seen: Area, seconds: F64) {
  roof = letter.planning.roof
  scene.draw(pen, seen, @old_roof, 0, seconds)
  marks.draw_outline(pen, layout.panel_area(roof, letter.cursor))
  for number, wanted in letter.planning.request.commission.design {
    if wanted == :green { continue }
    panel = Panel { water: roof.water[number], wanted }
    marks.draw_plan(pen, layout.panel_area(roof, number), panel, letter.crossed_panels.has(number))
  }

  water.draw_baffles(pen, roof)
}

fn draw_work(pen: Pen, seen: Area, seconds: F64) {
  roof = century.job.commission.roof
  scene.draw(pen, seen, century.job, century.job.today(), seconds)
  if century.job.stop().place.panel is some(panel) {
    marks.draw_outline(pen, layout.panel_area(roof, panel))
  }

  for panel, outlook in century.outlooks {
    area = layout.panel_area(roof, panel)
    marks.draw_outlook(pen, area, century.job.panels[panel], outlook, saved.shows_hints)
  }

  // The stars would otherwise hide them.
  water.draw_baffles(pen, roof)
  if century.strike is some(strike) {
    marks.draw_sparks(pen, layout.panel_area(roof, strike.panel), strike.age)
  }

  roofer.draw_ladder(pen, roof)
  roofer.draw(pen, century.job, century.stride.progress, 1.0 - (century.strike?.age else 1.0))
}

fn draw_draft(pen: Pen, seen: Area, seconds: F64) {
  roof = studio.draft.roof
  scene.draw(pen, seen, @draft_example, anniversary, seconds)

  // The anniversary's dusk hides the streams, but whoever steers them has to see them.
  if roof.takes_baffles() { water.draw_drainage(pen, roof, seconds, 1.0) }
  marks.draw_outline(pen, layout.panel_area(roof, studio.cursor))
  for panel in studio.barred_panels {
    middle = layout.panel_area(roof, panel).middle()
    shapes.placed(pen, middle.x, middle.y, () => marks.draw_cross(pen))
  }
}

fn press(event: PointerEvent) {
  if event.button != 0 { return }
  point = Point { x: event.x, y: event.y }
  match game.phase {
    :working => century.replace_panel()
    :planning => letter.choose_panel(
      layout.panel_at(letter.planning.roof, point, event.width, event.height) else return
    )
    :designing => {
      @brush_tips[event.id] = point
      paint(event)
    }
    :briefing | :unveiled => return
  }
}

// A quick pointer crosses several panels between one event and the next.
fn paint(event: PointerEvent) {
  from = @brush_tips.get(event.id) else return
  to = Point { x: event.x, y: event.y }
  crossed = layout.panels_along(studio.draft.roof, from, to, event.width, event.height)
  @brush_tips[event.id] = to
  for panel in crossed { studio.paint(panel) }
}

fn lift(event: PointerEvent) { _ = @brush_tips.swap_remove(event.id) }

table description(phase: game.Phase) -> Str {
  :briefing  => "A time lapse of the roof, as the foreman would make it"
  :planning  => "The roof and its streams. The arrow keys choose a panel, L or R gives it a baffle, and Delete removes that."
  :working   => "The roofer at work on the town hall's roof"
  :unveiled  => "A time lapse of your roof"
  :designing => "Your design. The arrow keys move over it, and Space paints."
}

pub view Stage() {
  <div id="stage" class="stage {game.phase.name}">
    // This takes the focus as the century ends, so that a late Space doesn't press some button.
    <canvas
      role="img"
      aria-label={description(game.phase)}
      tabindex={if game.phase is :planning | :designing { 0 } else { -1 }}
      autofocus={game.phase == :unveiled}
      on.pointerdown={press(event)}
      on.pointermove={paint(event)}
      on.pointerup={lift(event)}
      on.pointercancel={lift(event)}
      on.keydown={
        if game.phase == :planning { keys.press_in_planning(event) }
        if game.phase == :designing { keys.press_on_easel(event) }
      }
      on.mount={await animate(element)}
    ></canvas>
    if game.phase == :briefing { <p class="caption">"How it should go"</p> }
    if game.phase == :planning { <p class="caption">"Press a panel to choose it"</p> }
    if game.phase == :working and century.is_paused { <p class="caption">"Paused"</p> }
  </div>
}
