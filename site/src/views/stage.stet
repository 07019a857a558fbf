// The canvas, and the loop that moves time on and draws each frame.
import browser
import ../century
import ../game
import ../keys
import ../picture
import ../playback
import ../pointer
import ../rules/stride { longest_frame }
import ../scene/scene
import ../strokes

fn animate(canvas: HTMLCanvasElement) {
  pen = canvas.get_context("2d") else return
  var last_frame = await Window.next_frame()
  loop {
    now = await Window.next_frame()
    game.pass_time(((now - last_frame) / 1000.0).clamp(0.0, longest_frame))
    last_frame = now
    seconds = if playback.prefers_stillness { 0.0 } else { now / 1000.0 }
    picture.draw(pen, scene.fit(canvas, pen), seconds)
  }
}

table description(phase: game.Phase) -> Str {
  :briefing  => "A time lapse of the roof, as the foreman would make it"
  :planning  => "The roof and its streams. The arrow keys choose a panel, L or R gives it a baffle, and Delete removes that."
  :working   => "The roofer at work on the town hall's roof"
  :unveiled  => "A time lapse of your roof"
  :designing => "Your design. The arrow keys move over it, and Space paints."
}

pub view Stage() {
  <div id="stage" class="stage {game.phase.name}">
    // This takes the focus as the century ends, so that a late Space doesn't press some button.
    // Without `data-acts-on-press`, double_press.stet would let a stray second press through to it.
    <canvas
      role="img"
      aria-label={description(game.phase)}
      tabindex={if game.phase is :planning | :designing { 0 } else { -1 }}
      autofocus={game.phase == :unveiled}
      data-acts-on-press
      on.pointerdown={pointer.press(event)}
      on.pointermove={strokes.extend(event)}
      on.pointerup={strokes.end(event)}
      on.pointercancel={strokes.end(event)}
      on.keydown={keys.press_on_picture(event)}
      on.mount={await animate(element)}
    ></canvas>
    if game.phase == :briefing { <p class="caption">"How it should go"</p> }
    if game.phase == :planning { <p class="caption">"Press a panel to choose it"</p> }
    if game.phase == :working and century.is_paused { <p class="caption">"Paused"</p> }
  </div>
}
