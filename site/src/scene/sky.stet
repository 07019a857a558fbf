// Draws the sky, and the showers that blow across it.
import browser
import ./color { Color, blend }
import ./layout { Area }
import ./shapes { Pen, disc, oval, scatter }

pub fn draw(pen: Pen, seen: Area, year: F64, seconds: F64, dusk: F64) {
  wash = pen.create_linear_gradient(0, seen.top, 0, layout.pavement)
  wash.add_color_stop(0, blend(0x6fa9d2, 0x171a3e, dusk))
  wash.add_color_stop(0.55, blend(0xbcdbe6, 0x5b3a6c, dusk))
  wash.add_color_stop(1, blend(0xf8ecd0, 0xf3966a, dusk))
  pen.fill_style = wash
  pen.fill_rect(seen.left, seen.top, seen.width, seen.height)
  if dusk > 0.0 { draw_stars(pen, seen, dusk) }
  draw_clouds(pen, seen, year * 26.0 + seconds * 3.0, dusk)
}

fn draw_stars(pen: Pen, seen: Area, dusk: F64) {
  light = Color(0xfff4dc).css(opacity: dusk * 0.8)
  for star in 0..50 {
    x = seen.left + seen.width * scatter(star, 1)
    disc(pen, light, x, seen.top + 320.0 * scatter(star, 2), 0.4 + scatter(star, 3))
  }
}

fn draw_clouds(pen: Pen, seen: Area, drift: F64, dusk: F64) {
  vapor = Color(0xffffff).toward(Color(0xe9958c), dusk).css(opacity: 0.5 - 0.38 * dusk)
  for cloud in 0..7 {
    size = 0.6 + scatter(cloud, 4) * 0.8
    x = seen.left - 160.0 + (F64(cloud) * 330.0 + drift * size).floor_mod(seen.width + 320.0)
    y = 30.0 + F64(cloud) * 48.0
    oval(pen, vapor, x, y, 100.0 * size, 13.0 * size)
    oval(pen, vapor, x - 24.0 * size, y - 11.0 * size, 46.0 * size, 18.0 * size)
    oval(pen, vapor, x + 24.0 * size, y - 8.0 * size, 40.0 * size, 14.0 * size)
  }
}

// A shower comes and goes about once in a dozen years.
pub fn draw_rain(pen: Pen, seen: Area, year: F64, seconds: F64, dusk: F64) {
  heaviness = (year / 2.0 - 1.0).sin() * (1.0 - dusk)
  if heaviness <= 0.0 { return }

  pen.stroke_style = Color(0xeef8ff).css(opacity: 0.4 * heaviness)
  pen.line_width = 1.2
  pen.begin_path()
  for drop in 0..90 {
    fallen = (scatter(drop, 5) + seconds * 1.1).floor_mod(1.0)
    x = seen.left + (scatter(drop, 6) + fallen * 0.12).floor_mod(1.0) * seen.width
    y = seen.top + fallen * seen.height
    pen.move_to(x, y)
    pen.line_to(x + 3.0, y + 18.0)
  }

  pen.stroke()
}
