// Draws the town hall, apart from its copper. `dusk` runs from 0 by day to 1 in the evening.
import browser
import math { tau }
import ./color { blend }
import ./layout { Area, eave, pavement, ridge }
import ./shapes { Pen, block, disc, line, polygon, rounded }

fn stone(dusk: F64) -> Text { blend(0xe9dabb, 0xb99c8c, dusk) }
fn trim(dusk: F64) -> Text { blend(0xf8efd9, 0xd8bda4, dusk) }
fn slate(dusk: F64) -> Text { blend(0x4b5868, 0x302f48, dusk) }

pub fn draw(pen: Pen, roof: Area, year: F64, dusk: F64) {
  draw_walls(pen, roof, dusk)
  draw_slates(pen, roof, dusk)
  draw_tower(pen, dusk)
  draw_clock(pen, year, dusk)
}

fn draw_slates(pen: Pen, roof: Area, dusk: F64) {
  half = roof.right()
  for side in [-1.0, 1.0] {
    chimney = side * (half - 84.0)
    block(pen, blend(0xa65d48, 0x6f4148, dusk), chimney - 12.0, ridge - 62.0, 24.0, 40.0)
    block(pen, trim(dusk), chimney - 15.0, ridge - 66.0, 30.0, 6.0)
    polygon(pen, slate(dusk), [
      (-side, ridge - 36.0),
      (side * (half - 44.0), ridge - 36.0),
      (side * (half + 12.0), ridge - 4.0),
      (side * (half + 44.0), eave),
      (-side, eave),
    ])
  }
}

fn draw_tower(pen: Pen, dusk: F64) {
  block(pen, stone(dusk), -40.0, 78.0, 80.0, ridge - 78.0)
  for left in [-40.0, 32.0] { block(pen, trim(dusk), left, 78.0, 8.0, ridge - 78.0) }
  polygon(pen, slate(dusk), [(-48.0, 76.0), (-16.0, 52.0), (0.0, 20.0), (16.0, 52.0), (48.0, 76.0)])
  block(pen, trim(dusk), -48.0, 75.0, 96.0, 7.0)
  line(pen, "#e7b756", 2.0, [(0.0, 24.0), (0.0, 6.0)])
  polygon(pen, "#e7b756", [(0.0, 6.0), (18.0, 10.0), (0.0, 14.0)])
}

// The short hand goes round once in the century, and the long one once in a decade.
fn draw_clock(pen: Pen, year: F64, dusk: F64) {
  middle = 114.0
  disc(pen, "#3a3330", 0.0, middle, 27.0)
  disc(pen, blend(0xfffaf0, 0xffe6a0, dusk), 0.0, middle, 24.0)
  for decade in 0..10 {
    angle = F64(decade) * tau / 10.0
    disc(pen, "#3a3330", 20.0 * angle.sin(), middle - 20.0 * angle.cos(), 1.4)
  }

  for (years_a_turn, length) in [(100.0, 12.0), (10.0, 18.0)] {
    angle = year / years_a_turn * tau
    tip = (length * angle.sin(), middle - length * angle.cos())
    line(pen, "#3a3330", 40.0 / length, [(0.0, middle), tip])
  }
}

fn draw_walls(pen: Pen, roof: Area, dusk: F64) {
  half = roof.right() + 32.0
  block(pen, stone(dusk), -half, eave, 2.0 * half, pavement - eave)
  block(pen, "rgb(50 30 30 / 0.18)", -half, eave, 2.0 * half, 20.0)
  block(pen, "rgb(50 30 30 / 0.18)", -half, pavement - 14.0, 2.0 * half, 14.0)
  block(pen, trim(dusk), -half - 16.0, eave, 2.0 * half + 32.0, 11.0)

  bay = (half - 50.0) / 4.0
  for index in 0..4 {
    for side in [-1.0, 1.0] {
      draw_window(pen, side * (50.0 + bay * (F64(index) + 0.5)), dusk)
    }
  }

  draw_porch(pen, dusk)
}

fn draw_window(pen: Pen, x: F64, dusk: F64) {
  top = eave + 29.0
  draw_arch(pen, trim(dusk), x, top, 17.0, 58.0)
  draw_arch(pen, blend(0x5c7c90, 0xffd27a, dusk), x, top + 4.0, 13.0, 50.0)
  block(pen, trim(dusk), x - 1.0, top, 2.0, 56.0)
  block(pen, trim(dusk), x - 14.0, top + 24.0, 28.0, 2.0)
}

fn draw_porch(pen: Pen, dusk: F64) {
  draw_arch(pen, "#5a3426", 0.0, eave + 46.0, 20.0, 58.0)
  block(pen, "#3a2018", -1.0, eave + 46.0, 2.0, 58.0)
  for left in [-40.0, 30.0] { block(pen, trim(dusk), left, eave + 38.0, 10.0, 66.0) }
  polygon(pen, trim(dusk), [(-50.0, eave + 40.0), (0.0, eave + 15.0), (50.0, eave + 40.0)])
  rounded(pen, trim(dusk), -52.0, pavement - 8.0, 104.0, 8.0, 2.0)
}

fn draw_arch(pen: Pen, color: Str, x: F64, top: F64, radius: F64, height: F64) {
  disc(pen, color, x, top + radius, radius)
  block(pen, color, x - radius, top + radius, 2.0 * radius, height - radius)
}
