// The color of copper. It drifts a little within each shade, and changes quickly between shades, so
// that there's never any doubt which one a panel has at the anniversary.
import ../rules/panel { Panel }
import ../rules/weather { Day, Shade, anniversary, brown_wear, days_a_year }
import ./color { Color }

const turning_days = 4 * days_a_year

table color_range(shade: Shade) -> (Int, Int) {
  :bright => (0xffb27a, 0xe88a48)
  :brown  => (0x7c472c, 0x573a2b)
  :green  => (0x4f9a82, 0x69b39a)
}

// How far the copper is through its shade, from 0 to 1.
pub fn ripeness(wear: Int) -> F64 { min(F64(wear_in_shade(wear)) / F64(brown_wear), 1.0) }

fn wear_in_shade(wear: Int) -> Int {
  match weather.shade_of(wear) {
    :bright => wear
    :brown => wear - brown_wear
    :green => wear - weather.green_wear
  }
}

pub fn color_at(shade: Shade, amount: F64) -> Color {
  (young, aged) = color_range(shade)
  Color(young).toward(Color(aged), amount)
}

// How far the color has come from the last shade's, from 0 as the panel turns to 1 once it's done.
pub fn turned(panel: Panel, day: Day) -> F64 {
  wear = panel.wear_on(day)
  if weather.shade_of(wear) == :bright { return 1.0 }

  // A panel that turns just before the anniversary hurries, to be done in time.
  days_since_turning = wear_in_shade(wear) / weather.wear_after(1, panel.water)
  days_to_spare = anniversary - (day - days_since_turning)
  length = if days_to_spare >= 0 { min(turning_days, days_to_spare) } else { turning_days }
  if days_since_turning >= length { 1.0 } else { F64(days_since_turning) / F64(length) }
}

pub fn color_on(panel: Panel, day: Day) -> Color {
  wear = panel.wear_on(day)
  shade = weather.shade_of(wear)
  settled = color_at(shade, ripeness(wear))
  amount = turned(panel, day)
  if amount == 1.0 { return settled }
  color_at(Shade.all[Int(shade) - 1], 1.0).toward(settled, amount)
}
