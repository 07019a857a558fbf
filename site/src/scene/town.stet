// Draws the town, whose skyline and traffic change with the decades.
import browser
import ./color { blend }
import ./layout { Area, bottom, pavement }
import ./shapes { Pen, block, disc, line, oval, placed, polygon, rounded, scatter }

const plot_width = 58.0
const house_colors = [0xd9a67e, 0xc98670, 0xe3c795, 0x9fb0ab]

pub fn draw_skyline(pen: Pen, seen: Area, year: F64, dusk: F64) {
  plots = (seen.right() / plot_width).to_int_clamped(0, 40) + 2
  for plot in -plots..plots {
    placed(
      pen,
      (F64(plot) + 0.4) * plot_width,
      pavement,
      () => draw_high_rise(pen, plot, year, dusk),
    )
  }

  for plot in -plots..plots {
    placed(pen, F64(plot) * plot_width, pavement, () => draw_house(pen, plot, dusk))
  }
}

// Each one takes five years to go up, and later ones are taller.
fn draw_high_rise(pen: Pen, plot: Int, year: F64, dusk: F64) {
  begun = 20.0 + 130.0 * scatter(plot, 1)
  height = (170.0 + begun * 1.9) * ((year - begun) / 5.0).clamp(0.0, 1.0)
  block(pen, blend(0xa9bfca, 0x574068, dusk), 0.0, -height, 48.0, height)
  glass = blend(0xcfe0e4, 0xd9a078, dusk)
  for floor in 0..((height - 90.0) / 22.0).to_int_clamped(0, 30) {
    width = 10.0 + 24.0 * scatter(plot, floor + 10)
    block(pen, glass, 7.0, F64(floor) * 22.0 + 12.0 - height, width, 4.0)
  }
}

fn draw_house(pen: Pen, plot: Int, dusk: F64) {
  height = 76.0 + 46.0 * scatter(plot, 2)
  gable = [(0.0, -height), (plot_width / 2.0, -height - 30.0), (plot_width, -height)]
  paint = blend(house_colors[plot.floor_mod(house_colors.size)], 0x3c2c48, dusk * 0.8)
  block(pen, paint, 0.0, -height - 0.5, plot_width + 0.5, height + 1.0)
  polygon(pen, paint, gable)
  line(pen, blend(0x7a4a40, 0x2a2038, dusk), 4.0, gable)
  for pane in 0..4 {
    glass = blend(0x5c7080, if scatter(plot, pane + 3) > 0.3 { 0xffcf7a } else { 0x2a2440 }, dusk)
    block(pen, glass, 12.0 + F64(pane % 2) * 23.0, F64(pane / 2) * 30.0 + 8.0 - height, 11.0, 17.0)
  }
}

pub fn draw_street(pen: Pen, seen: Area, year: F64, dusk: F64) {
  block(pen, blend(0x77726e, 0x2c2838, dusk), seen.left, pavement, seen.width, bottom - pavement)
  block(pen, blend(0xb8ad9a, 0x585064, dusk), seen.left, pavement, seen.width, 9.0)

  // One vehicle crosses in each decade, which leaves the street clear at the anniversary.
  decade = (year / 10.0).to_int_clamped()
  x = seen.left - 70.0 + (year / 10.0).floor_mod(1.0) * (seen.width + 140.0)
  placed(pen, x, bottom - 8.0, () => match decade {
    0..=2 => draw_cart(pen, year)
    3..=5 => draw_tram(pen)
    6..=13 => draw_car(pen, if decade % 2 == 0 { "#e2b23c" } else { "#4f8fc4" })
    else => draw_hovercar(pen)
  })
}

fn draw_cart(pen: Pen, year: F64) {
  horse = "#4a3226"
  stride = (year * 9.0).sin() * 5.0
  for (hip, swing) in [(16.0, stride), (18.0, -stride), (36.0, stride), (38.0, -stride)] {
    line(pen, horse, 3.0, [(hip, -18.0), (hip + swing, 0.0)])
  }

  oval(pen, horse, 27.0, -21.0, 16.0, 7.0)
  line(pen, horse, 7.0, [(39.0, -23.0), (46.0, -35.0), (53.0, -30.0)])
  line(pen, "#2b2420", 1.5, [(-6.0, -18.0), (34.0, -22.0)])
  oval(pen, "#e2c069", -23.0, -27.0, 21.0, 12.0)
  block(pen, "#8a5a36", -46.0, -27.0, 46.0, 15.0)
  draw_wheel(pen, -23.0, 10.0)
}

fn draw_tram(pen: Pen) {
  for x in [-28.0, 28.0] { draw_wheel(pen, x, 5.0) }
  line(pen, "#2b2420", 1.5, [(6.0, -42.0), (-18.0, -58.0)])
  rounded(pen, "#f3e6c8", -50.0, -42.0, 100.0, 36.0, 7.0)
  block(pen, "#b8402f", -50.0, -21.0, 100.0, 15.0)
  for pane in 0..6 {
    block(pen, "#4d6678", -44.0 + F64(pane) * 15.0, -36.0, 12.0, 12.0)
  }
}

fn draw_car(pen: Pen, paint: Str) {
  rounded(pen, paint, -22.0, -29.0, 38.0, 20.0, 9.0)
  rounded(pen, "#dcedf2", -17.0, -26.0, 28.0, 12.0, 6.0)
  rounded(pen, paint, -32.0, -18.0, 64.0, 13.0, 5.0)
  for x in [-18.0, 18.0] { draw_wheel(pen, x, 6.0) }
}

fn draw_hovercar(pen: Pen) {
  oval(pen, "rgb(140 235 255 / 0.5)", 0.0, -3.0, 24.0, 3.0)
  oval(pen, "#8fd6ea", 4.0, -28.0, 16.0, 10.0)
  oval(pen, "#f4f4f0", 0.0, -21.0, 34.0, 8.0)
}

fn draw_wheel(pen: Pen, x: F64, radius: F64) {
  disc(pen, "#262222", x, -radius, radius)
  disc(pen, "#c9bca4", x, -radius, radius * 0.45)
}
