// The strokes of the studio's brush. Each pointer that's down paints one of its own.
import ./scene/layout { Point }
import ./studio

// Where each pointer that's painting was last seen, by its id.
var brush_tips = Map<Int, Point>()

pub fn begin(event: PointerEvent) {
  @brush_tips[event.id] = Point { x: event.x, y: event.y }
  extend(event)
}

// A quick pointer crosses several panels between one event and the next.
pub fn extend(event: PointerEvent) {
  from = @brush_tips.get(event.id) else return
  to = Point { x: event.x, y: event.y }
  crossed = layout.panels_along(studio.draft.roof, from, to, event.width, event.height)
  @brush_tips[event.id] = to
  for panel in crossed { studio.paint(panel) }
}

pub fn end(event: PointerEvent) { _ = @brush_tips.swap_remove(event.id) }
