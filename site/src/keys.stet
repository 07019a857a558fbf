// What the keyboard does in each phase.
import ./century
import ./game
import ./letter
import ./rules/roof { Turn }
import ./studio

pub fn press(event: KeyEvent) {
  if event.ctrl or event.meta or event.alt { return }
  if game.phase == :working { press_at_work(event) }
}

// Space replaces a panel whichever button has the focus, and Enter still presses that button.
fn press_at_work(event: KeyEvent) {
  match event.key {
    " " => if not event.repeat { century.replace_panel() }
    "p" | "P" => if not event.repeat { century.set_paused(not century.is_paused) }
    "ArrowRight" => if century.is_paused { game.step() } else { century.set_hurrying(true) }
    else => return
  }

  event.prevent_default()
}

pub fn release(event: KeyEvent) {
  if event.key == "ArrowRight" { century.set_hurrying(false) }
}

// How far a key moves the cursor, to the right and down.
table arrow(key: Str) -> (Int, Int)? {
  "ArrowLeft"  => (-1, 0)
  "ArrowRight" => (1, 0)
  "ArrowUp"    => (0, -1)
  "ArrowDown"  => (0, 1)
  else         => none
}

pub fn baffle_for(event: KeyEvent) -> Turn? {
  if event.ctrl or event.meta or event.alt { return none }
  match event.key {
    "l" | "L" => :left
    "r" | "R" => :right
    "Delete" | "Backspace" => :straight
    else => none
  }
}

// These are heard only while the picture has the focus.
pub fn press_on_picture(event: KeyEvent) {
  match game.phase {
    :planning => press_in_planning(event)
    :designing => press_on_easel(event)
    :briefing | :working | :unveiled => return
  }
}

fn press_in_planning(event: KeyEvent) {
  if arrow(event.key) is some((right, down)) {
    letter.move_cursor(right, down)
  } else {
    letter.set_baffle(baffle_for(event) else return)
  }

  event.prevent_default()
}

fn press_on_easel(event: KeyEvent) {
  if arrow(event.key) is some((right, down)) {
    studio.move_cursor(right, down)
  } else if event.key is " " | "Enter" {
    studio.paint(studio.cursor)
  } else if studio.draft.roof.takes_baffles() {
    studio.set_baffle(baffle_for(event) else return)
  } else {
    return
  }

  event.prevent_default()
}
