// Draws the roofer and his ladder.
import browser
import math { pi }
import ../rules/job { Job }
import ../rules/roof { Roof }
import ../rules/route { Place }
import ../rules/weather { anniversary }
import ./color { between, blend }
import ./layout { Point, pavement, ridge }
import ./shapes { Pen, disc, line, oval, placed, polygon, rounded }

fn ladder_x(roof: Roof) -> F64 { layout.roof_area(roof).left - 22.0 }

pub fn draw_ladder(pen: Pen, roof: Roof) {
  x = ladder_x(roof)
  for rung in 0..31 {
    y = ridge + F64(rung) * 16.0
    line(pen, "#c99f62", 2.5, [(x - 9.0, y), (x + 9.0, y)])
  }

  for rail in [x - 10.0, x + 10.0] {
    line(pen, "#e0b878", 3.0, [(rail, ridge - 12.0), (rail, pavement)])
  }
}

fn foothold(roof: Roof, place: Place) -> Point {
  area = layout.panel_area(roof, place.panel else (place.row * roof.columns))
  Point {
    x: if place.panel is none { ladder_x(roof) } else { area.middle().x },
    y: area.top + area.height * 0.36,
  }
}

// `swing` is 1 as his hammer lands, and falls to 0 as he lifts it again.
pub fn draw(pen: Pen, job: Job, progress: F64, swing: F64) {
  (roof, stops, place) = (job.commission.roof, job.commission.stops[..], job.stop().place)
  neighbor = (if progress < 0.5 { job.step - 1 } else { job.step + 1 }).clamp(0, stops.size - 1)
  (here, there) = (foothold(roof, place), foothold(roof, stops[neighbor].place))
  away = (progress - 0.5).abs()
  placed(pen, between(here.x, there.x, away), between(here.y, there.y, away), () => {
    faces_left = place.panel is not none and place.row % 2 == 1
    pen.scale(if faces_left { -1 } else { 1 }, 1)
    draw_body(pen, (progress * 2.0 * pi).sin())
    draw_head(pen, F64(job.today()) / F64(anniversary))
    draw_hammer(pen, swing)
  })
}

fn draw_body(pen: Pen, stride: F64) {
  oval(pen, "rgb(0 0 0 / 0.25)", 0.0, 1.0, 13.0, 3.0)
  for (foot, cloth) in [(-stride * 8.0 - 2.0, "#1b3358"), (stride * 8.0 + 2.0, "#274b82")] {
    line(pen, cloth, 6.0, [(0.0, -18.0), (foot, -3.0)])
    line(pen, "#24190f", 4.0, [(foot - 1.0, -1.0), (foot + 4.0, -1.0)])
  }

  // He carries a roll of copper on his back.
  line(pen, "#f7a262", 7.0, [(-11.0, -37.0), (-9.0, -18.0)])
  rounded(pen, "#f6ecd8", -7.0, -34.0, 14.0, 14.0, 5.0)
  rounded(pen, "#274b82", -7.0, -27.0, 14.0, 13.0, 3.0)
}

// His beard grows long and white as `age` goes from 0 to 1.
fn draw_head(pen: Pen, age: F64) {
  disc(pen, "#f2c29b", 1.0, -40.0, 7.0)
  polygon(pen, blend(0x4a2c18, 0xffffff, age), [
    (-4.0, -39.0),
    (9.0, -38.0),
    (6.0, -32.0 + age * 16.0),
  ])
  disc(pen, "#24190f", 4.5, -41.0, 1.1)
  rounded(pen, "#cf3b2c", -7.0, -50.0, 15.0, 7.0, 3.5)
  line(pen, "#cf3b2c", 2.5, [(0.0, -44.0), (12.0, -44.0)])
}

fn draw_hammer(pen: Pen, swing: F64) {
  placed(pen, 0.0, -29.0, () => {
    pen.rotate(swing * 1.7)
    line(pen, "#8a5a36", 2.5, [(10.0, 6.0), (19.0, -6.0)])
    line(pen, "#39434e", 5.0, [(16.0, -9.0), (23.0, -4.0)])
    line(pen, "#f6ecd8", 4.5, [(0.0, 0.0), (4.0, 6.0), (9.0, 5.0)])
    disc(pen, "#f2c29b", 11.0, 4.5, 2.8)
  })
}
