// Draws the copper panels as they are on a given day.
import browser
import ../rules/job { Job }
import ../rules/weather { Day, Shade }
import ./layout { Area }
import ./patina
import ./shapes { Pen, block, placed, polygon, scatter }

pub fn draw(pen: Pen, job: Job, day: Day) {
  roof = job.commission.roof
  curve = pen.create_linear_gradient(0, 0, 0, layout.panel_area(roof, 0).height)
  curve.add_color_stop(0, "rgb(255 255 240 / 0.12)")
  curve.add_color_stop(0.5, "rgb(128 128 128 / 0)")
  curve.add_color_stop(1, "rgb(10 20 20 / 0.12)")

  for number, panel in job.panels {
    area = layout.panel_area(roof, number)
    wear = panel.wear_on(day)
    (shade, ripeness) = (weather.shade_of(wear), patina.ripeness(wear))
    placed(pen, area.left, area.top, () => {
      block(pen, patina.color_on(panel, day).css(), 0.0, 0.0, area.width + 0.5, area.height + 0.5)

      // The streaks that led to this shade stay until the rest of the panel has caught up with
      // them.
      if patina.turned(panel, day) < 1.0 { draw_streaks(pen, area, number, shade, 1.0) }
      draw_streaks(pen, area, number, if shade == :bright { :brown } else { :green }, ripeness)
      if shade == :bright { draw_shine(pen, area, 1.0 - ripeness) }
      pen.fill_style = curve
      pen.fill_rect(0, 0, area.width, area.height)
      draw_seams(pen, area)
    })
  }
}

// The next shade creeps down from the top seam as a panel ripens.
fn draw_streaks(pen: Pen, area: Area, number: Int, next: Shade, ripeness: F64) {
  stain = patina.color_at(next, 0.0)
  block(
    pen,
    stain.css(opacity: 0.14 * ripeness * scatter(number, 9)),
    0.0,
    0.0,
    area.width,
    area.height,
  )

  color = stain.css(opacity: 0.3 * ripeness)
  for streak in 0..4 {
    left = (area.width - 9.0) * scatter(number, streak)
    length = area.height * ripeness * (0.25 + 0.7 * scatter(number, streak + 4))
    polygon(pen, color, [
      (left, 0.0),
      (left + 9.0, 0.0),
      (left + 5.5, length),
      (left + 3.5, length),
    ])
  }
}

fn draw_shine(pen: Pen, area: Area, polish: F64) {
  color = "rgb(255 244 220 / {(0.08 + 0.4 * polish).to_fixed(2)})"
  for (from, to) in [(0.5, 0.72), (0.78, 0.85)] {
    polygon(pen, color, [
      (area.width * from, 0.0),
      (area.width * to, 0.0),
      (area.width * (to - 0.4), area.height),
      (area.width * (from - 0.4), area.height),
    ])
  }
}

fn draw_seams(pen: Pen, area: Area) {
  block(pen, "rgb(255 255 255 / 0.22)", 0.0, 0.0, 1.5, area.height)
  block(pen, "rgb(12 30 28 / 0.38)", area.width - 2.0, 0.0, 2.0, area.height)
  block(pen, "rgb(12 30 28 / 0.22)", 0.0, area.height - 1.2, area.width, 1.2)
}
