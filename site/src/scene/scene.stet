// Draws one frame, from back to front. Nothing in scene/ has any state of its own.
import browser
import ../rules/job { Job }
import ../rules/weather { Day, days_a_year }
import ./copper
import ./festival
import ./hall
import ./layout { Area }
import ./shapes { Pen }
import ./sky
import ./town
import ./water

// Gives the canvas a pixel for each of the screen's, and the pen the scene's coordinates.
pub fn fit(canvas: HTMLCanvasElement, pen: Pen) -> Area {
  density = min(window.device_pixel_ratio, 2.0)
  width = (F64(canvas.client_width) * density).to_int_clamped(1, 8192)
  height = (F64(canvas.client_height) * density).to_int_clamped(1, 8192)
  if canvas.width != width { canvas.width = width }
  if canvas.height != height { canvas.height = height }

  seen = layout.in_view(F64(width), F64(height))
  scale = F64(width) / seen.width
  pen.set_transform(scale, 0, 0, scale, -seen.left * scale, -seen.top * scale)
  pen.line_cap = :round
  pen.line_join = :round
  seen
}

// `seconds` moves the things that go on while the years stand still, such as the rain.
pub fn draw(pen: Pen, seen: Area, job: Job, day: Day, seconds: F64) {
  roof = job.commission.roof
  year = F64(day) / F64(days_a_year)

  // Evening falls for the anniversary, and then lifts again.
  dusk = (1.15 - (year - 100.0).abs() / 9.0).clamp(0.0, 1.0)

  sky.draw(pen, seen, year, seconds, dusk)
  if dusk > 0.0 { festival.draw_fireworks(pen, seen, seconds, dusk.powi(4)) }
  town.draw_skyline(pen, seen, year, dusk)
  hall.draw(pen, layout.roof_area(roof), year, dusk)
  copper.draw(pen, job, day)
  water.draw_drainage(pen, roof, seconds, if job.is_over() { 0.5 * (1.0 - dusk) } else { 1.0 })
  water.draw_shelters(pen, roof, seconds, dusk)
  town.draw_street(pen, seen, year, dusk)
  if dusk > 0.0 {
    festival.draw_lanterns(pen, layout.roof_area(roof), dusk)
    festival.draw_crowd(pen, seen, seconds, dusk)
  }

  sky.draw_rain(pen, seen, year, seconds, dusk)
}
