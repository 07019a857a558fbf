// What the keyboard does in each phase.
import ./game
import ./studio

pub fn press(event: KeyEvent) {
  if event.ctrl or event.meta or event.alt { return }
  if game.phase == :working { press_at_work(event) }
}

// Space replaces a panel whichever button has the focus, and Enter still presses that button.
fn press_at_work(event: KeyEvent) {
  match event.key {
    " " => if not event.repeat { game.replace_panel() }
    "p" | "P" => if not event.repeat { game.set_paused(not game.is_paused) }
    "ArrowRight" => if game.is_paused { game.step() } else { game.set_hurrying(true) }
    else => return
  }

  event.prevent_default()
}

pub fn release(event: KeyEvent) {
  if event.key == "ArrowRight" { game.set_hurrying(false) }
}

pub fn press_on_easel(event: KeyEvent) {
  match event.key {
    "ArrowLeft" => studio.move_cursor(-1, 0)
    "ArrowRight" => studio.move_cursor(1, 0)
    "ArrowUp" => studio.move_cursor(0, -1)
    "ArrowDown" => studio.move_cursor(0, 1)
    " " | "Enter" => studio.paint(studio.cursor)
    else => return
  }

  event.prevent_default()
}
