// Draws one frame, from back to front. Nothing in scene/ has any state of its own.
import browser
import ../rules/job { Job }
import ../rules/weather { Day, days_a_year }
import ./copper
import ./hall
import ./layout { Area }
import ./shapes { Pen }

// Gives the canvas a pixel for each of the screen's, and the pen the scene's coordinates.
pub fn fit(canvas: HTMLCanvasElement, pen: Pen) -> Area {
  density = min(window.device_pixel_ratio, 2.0)
  width = (F64(canvas.client_width) * density).to_int_clamped(1, 8192)
  height = (F64(canvas.client_height) * density).to_int_clamped(1, 8192)
  if canvas.width != width { canvas.width = width }
  if canvas.height != height { canvas.height = height }

  seen = layout.in_view(F64(width), F64(height))
  scale = F64(width) / seen.width
  pen.set_transform(scale, 0, 0, scale, -seen.left * scale, -seen.top * scale)
  pen.line_cap = :round
  pen.line_join = :round
  seen
}

pub fn draw(pen: Pen, seen: Area, job: Job, day: Day) {
  year = F64(day) / F64(days_a_year)
  shapes.block(pen, "#bcd9e6", seen.left, seen.top, seen.width, seen.height)
  hall.draw(pen, layout.roof_area(job.commission.roof), year, 0.0)
  copper.draw(pen, job, day)
}
