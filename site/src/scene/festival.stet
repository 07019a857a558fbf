// Draws the anniversary's fireworks, lanterns and crowd.
import browser
import math { pi, tau }
import ./color { Color }
import ./layout { Area, bottom, eave }
import ./shapes { Pen, disc, line, rounded, scatter }

const colors = [0xffd166, 0xff8a70, 0x8fe8cc, 0xfff4dc, 0xf5a3d0]

pub fn draw_fireworks(pen: Pen, seen: Area, seconds: F64, dusk: F64) {
  for rocket, color in colors {
    launches = seconds * 0.45 + F64(rocket) * 0.2 + 0.1
    seed = launches.to_int_clamped(0, 1_000_000) * colors.size + rocket
    x = seen.left + seen.width * (F64(rocket * 2 % 5) + scatter(seed, 1)) / 5.0
    y = 40.0 + x.abs() * 0.3 * scatter(seed, 2) + 30.0 * scatter(seed, 3)
    shapes.placed(pen, x, y, () => draw_burst(pen, Color(color), launches.floor_mod(1.0), dusk))
  }
}

fn draw_burst(pen: Pen, color: Color, age: F64, dusk: F64) {
  light = color.css(opacity: dusk * (1.0 - age * age))
  droop = age * age * 24.0
  for ray in 0..36 {
    reach = age.sqrt() * (if ray % 2 == 0 { 84.0 } else { 54.0 })
    angle = F64(ray) * tau / 36.0
    (x, y) = (reach * angle.cos(), reach * angle.sin())
    line(pen, light, 1.8, [(x * 0.76, y * 0.76 + droop * 0.7), (x, y + droop)])
  }
}

pub fn draw_lanterns(pen: Pen, roof: Area, dusk: F64) {
  for lantern in 0..=36 {
    x = roof.left - 40.0 + (roof.width + 80.0) * F64(lantern) / 36.0
    y = eave + 12.0 + (F64(lantern) * pi / 6.0).sin().abs() * 16.0
    color = Color(colors[lantern % colors.size])
    disc(pen, color.css(opacity: 0.3 * dusk), x, y, 8.0)
    disc(pen, color.css(opacity: dusk), x, y, 3.8)
  }
}

pub fn draw_crowd(pen: Pen, seen: Area, seconds: F64, dusk: F64) {
  shadow = "#14121f"
  for person in 0..(seen.width / 17.0).to_int_clamped(0, 200) {
    x = seen.left + (F64(person) + scatter(person, 1)) * 17.0
    cheer = (seconds * 5.0 + F64(person) * 2.3).sin()
    y = bottom + 30.0 - dusk * (56.0 + 18.0 * scatter(person, 2)) + cheer * 1.5
    disc(pen, shadow, x, y, 6.0)
    rounded(pen, shadow, x - 9.0, y + 6.0, 18.0, 50.0, 7.0)
    if person % 3 == 0 {
      line(pen, shadow, 4.0, [(x + 6.0, y + 12.0), (x + 13.0 + cheer * 3.0, y - 9.0)])
      disc(pen, Color(colors[person % colors.size]).css(), x + 14.0 + cheer * 4.0, y - 13.0, 3.0)
    }
  }
}
