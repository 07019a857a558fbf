// Draws the marks on the roof that tell the player what each panel needs.
import browser
import math { tau }
import ../rules/foreman { Outlook }
import ../rules/panel { Panel }
import ./color { Color }
import ./layout { Area }
import ./patina
import ./shapes { Pen, disc, line, placed, polygon, rounded, scatter }

const chalk = "#fffaf0"

pub fn draw_outlook(pen: Pen, area: Area, panel: Panel, outlook: Outlook, shows_hints: Bool) {
  placed(pen, area.middle().x, area.middle().y, () => match outlook {
    :on_course => if panel.wanted != :green { draw_tick(pen) }
    :lost => draw_cross(pen)
    :due | :waiting => {
      if outlook == :due and shows_hints { draw_halo(pen) }
      draw_tag(pen, panel)
    }
  })
}

// While baffles are being laid, a cross leaves its panel's tag in view.
pub fn draw_plan(pen: Pen, area: Area, panel: Panel, is_out_of_reach: Bool) {
  placed(pen, area.middle().x, area.middle().y, () => {
    draw_tag(pen, panel)
    if is_out_of_reach { placed(pen, 15.0, -14.0, () => draw_cross(pen)) }
  })
}

fn draw_tick(pen: Pen) {
  line(pen, chalk, 2.5, [(-6.0, 0.0), (-2.0, 5.0), (7.0, -6.0)])
}

pub fn draw_cross(pen: Pen) {
  disc(pen, "#b3261e", 0.0, 0.0, 9.0)
  for lean in [-3.5, 3.5] { line(pen, chalk, 2.0, [(-lean, -3.5), (lean, 3.5)]) }
}

fn draw_halo(pen: Pen) {
  polygon(pen, "#ffe94d", List.filled_by(24, corner => {
    (angle, radius) = (F64(corner) * tau / 24.0, if corner % 2 == 0 { 25.0 } else { 19.0 })
    (radius * angle.cos(), radius * angle.sin())
  }))
}

// A tag has the wanted shade, and a drop for each measure of water. Bright tags are round and brown
// ones are square, so that color isn't the only difference.
fn draw_tag(pen: Pen, panel: Panel) {
  is_bright = panel.wanted == :bright
  (half, radius) = if is_bright { (15.0, 15.0) } else { (14.0, 5.0) }
  rounded(
    pen,
    if is_bright { "#7c3c14" } else { chalk },
    -half,
    -half,
    2.0 * half,
    2.0 * half,
    radius,
  )
  inner = half - 1.5
  paint = patina.color_at(panel.wanted, 0.1).css()
  rounded(pen, paint, -inner, -inner, 2.0 * inner, 2.0 * inner, radius - 1.5)

  ink = if is_bright { "#123f73" } else { "#bfe6ff" }
  for drop in 0..panel.water {
    x = (F64(drop) - F64(panel.water - 1) / 2.0) * 7.6
    disc(pen, ink, x, 2.0, 3.2)
    polygon(pen, ink, [(x - 3.0, 0.8), (x, -6.0), (x + 3.0, 0.8)])
  }
}

pub fn draw_outline(pen: Pen, area: Area) {
  pen.stroke_style = chalk
  pen.line_width = 3.5
  pen.stroke_rect(area.left, area.top, area.width, area.height)
}

// `age` runs from 0 as the hammer lands to 1 as the last spark fades.
pub fn draw_sparks(pen: Pen, area: Area, age: F64) {
  glow = Color(0xfff2c4).css(opacity: 1.0 - age)
  flash = Color(0xffffff).css(opacity: 0.7 * (1.0 - age).powi(2))
  shapes.block(pen, flash, area.left, area.top, area.width, area.height)
  for spark in 0..14 {
    angle = F64(spark) * tau / 14.0
    reach = 14.0 + age.sqrt() * (24.0 + 30.0 * scatter(spark, 1))
    y = area.middle().y + reach * angle.sin() + age * age * 22.0
    disc(pen, glow, area.middle().x + reach * angle.cos(), y, 2.4)
  }
}
