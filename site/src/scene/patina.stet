// The color of copper. It drifts a little within each shade, and changes quickly between shades, so
// that there's never any doubt which one a panel has at the anniversary.
import ../rules/panel { Panel, only_weathers_until_replaced }
import ../rules/weather { Day, Shade, anniversary, brown_wear, days_a_year }
import ./color { Color }

part proofs/patina

const turning_days = 4 * days_a_year

table color_range(shade: Shade) -> (Int, Int) {
  :bright => (0xffb27a, 0xe88a48)
  :brown  => (0x7c472c, 0x573a2b)
  :green  => (0x4f9a82, 0x69b39a)
}

// How far the copper is through its shade, from 0 to 1.
pub fn ripeness(wear: Int) -> F64 { fraction(wear_in_shade(wear), brown_wear) }

fn wear_in_shade(wear: Int) -> Int {
  match weather.shade_of(wear) {
    :bright => wear
    :brown => wear - brown_wear
    :green => wear - weather.green_wear
  }
}

pub fn color_at(shade: Shade, amount: F64) -> Color {
  (young, aged) = color_range(shade)
  Color(young).toward(Color(aged), amount)
}

// How far the color has come from the last shade's, from 0 as the panel turns to 1 once it's done.
pub fn turned(panel: Panel, day: Day) -> F64 {
  claim 0.0 <= result <= 1.0
  claim if day == anniversary { result == 1.0 }

  if panel.shade_on(day) == :bright { return 1.0 }
  days = days_in_shade(panel, day)
  fraction(days, turn_length(day - days))
}

fn days_in_shade(panel: Panel, day: Day) -> Int {
  wear_in_shade(panel.wear_on(day)) / weather.wear_after(1, panel.water)
}

// A panel that turns just before the anniversary hurries, to be done in time.
fn turn_length(first_day: Int) -> Int {
  days_to_spare = anniversary - first_day
  if days_to_spare >= 0 { min(turning_days, days_to_spare) } else { turning_days }
}

fn fraction(part: Int, whole: Int) -> F64 {
  if part >= whole { 1.0 } else { F64(part) / F64(whole) }
}

pub fn color_on(panel: Panel, day: Day) -> Color {
  claim if day == anniversary { is_plainly(panel.shade_on(day), result) }

  // So a panel never looks like new copper, or even young brown, on its way to green.
  claim if panel.shade_on(day) == :green { result.red <= 106.0 }

  wear = panel.wear_on(day)
  mix(weather.shade_of(wear), ripeness(wear), turned(panel, day))
}

// A turn begins from the color that the last shade ended with.
fn mix(shade: Shade, ripe: F64, amount: F64) -> Color {
  settled = color_at(shade, ripe)
  match shade {
    :bright => settled
    :brown => color_at(:bright, 1.0).toward(settled, amount)
    :green => color_at(:brown, 1.0).toward(settled, amount)
  }
}

spec fn is_plainly(shade: Shade, color: Color) -> Bool {
  match shade {
    :bright => color.red > 220.0 and color.green < 180.0
    :brown => 80.0 < color.red < 130.0 and color.green < 75.0
    :green => color.red < 110.0 and color.green > 150.0
  }
}

// Copper only darkens until it turns green, and from then on it only gets greener.
// The slack is for rounding, and is far less than a screen can show.
spec fn looks_no_newer(before: Color, after: Color, shade: Shade) -> Bool {
  if shade == :green {
    after.green >= before.green - 1e-6 and after.blue >= before.blue - 1e-6
  } else {
    after.red <= before.red + 1e-6
      and after.green <= before.green + 1e-6
      and after.blue <= before.blue + 1e-6
  }
}

pub proof fn only_looks_more_weathered(panel: Panel, earlier: Day, later: Day) {
  require earlier < later
  require every day in panel.replaced_on { day <= earlier or day > later }
  claim if (panel.shade_on(earlier) == :green) == (panel.shade_on(later) == :green) {
    looks_no_newer(color_on(panel, earlier), color_on(panel, later), panel.shade_on(later))
  }

  only_weathers_until_replaced(panel, earlier, later)
  (first, second) = (panel.shade_on(earlier), panel.shade_on(later))
  (young, ripe) = (ripeness(panel.wear_on(earlier)), ripeness(panel.wear_on(later)))
  if first == second {
    only_ripens(panel, earlier, later)
    mixes_in_order(first, young, ripe, turned(panel, earlier), turned(panel, later))
  }
}
