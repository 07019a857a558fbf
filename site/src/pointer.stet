// What a mouse, a finger or a pen does on the picture in each phase.
import ./century
import ./game
import ./letter
import ./scene/layout { Point }
import ./strokes

pub fn press(event: PointerEvent) {
  if event.button != 0 { return }
  match game.phase {
    :planning => choose_panel(event)
    :working => century.replace_panel()
    :designing => strokes.begin(event)
    :briefing | :unveiled => return
  }
}

fn choose_panel(event: PointerEvent) {
  point = Point { x: event.x, y: event.y }
  panel = layout.panel_at(letter.planning.roof, point, event.width, event.height) else return
  letter.choose_panel(panel)
}
