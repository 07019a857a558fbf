// How copper ages. Time is in whole days from the start of the century, so that nothing rounds.

pub const days_a_year = 365
pub const anniversary = 100 * days_a_year

// The time lapse ends on this day, when even the driest panel has turned green.
pub const last_day = 250 * days_a_year

// Wear is counted in the days that a dry panel would take to look the same.
pub const brown_wear = 72 * days_a_year
pub const green_wear = 144 * days_a_year

pub type Day = Int where 0 <= it <= last_day
pub type WorkDay = Int where 0 <= it < anniversary

// The measures of water that drain across a panel. Rain is one, and each gutter's stream is one.
pub type Water = Int where 0 <= it <= 3

// These are in the order that copper goes through them.
pub type Shade = bright | brown | green

pub fn wear_after(days: Day, water: Water) -> Int { days * (1 + water) }

pub fn shade_of(wear: Int) -> Shade {
  if wear < brown_wear { :bright } else if wear < green_wear { :brown } else { :green }
}

// The shade that a sheet will have at the anniversary, if it's laid on this day.
pub fn ripens_to(laid: WorkDay, water: Water) -> Shade {
  shade_of(wear_after(anniversary - laid, water))
}

// Whether a sheet that's laid on this day changes shade on the anniversary itself, under some
// water.
pub fn is_turning_day(laid: WorkDay) -> Bool {
  for water in 0..=3 {
    wear = wear_after(anniversary - laid, water)
    if wear == brown_wear or wear == green_wear { return true }
  }

  false
}

pub proof fn wetter_copper_weathers_faster(days: Day, drier: Water, wetter: Water) {
  claim if days > 0 and drier < wetter { wear_after(days, drier) < wear_after(days, wetter) }
}

pub proof fn more_wear_never_looks_newer(less: Int, more: Int) {
  claim if less <= more { Int(shade_of(less)) <= Int(shade_of(more)) }
}
