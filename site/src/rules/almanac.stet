// The years in which to lay a sheet, to get each shade at the anniversary.
import ./commission { Commission }
import ./weather { Shade, Water, WorkDay, anniversary, brown_wear, days_a_year, green_wear }

// Both ends are included. `from` may be before the century begins, and so may the whole span.
pub data Span { from: Int, to: Int }

spec fn Span.has(self, year: Int) -> Bool { @from <= year <= @to }

pub fn span_for(shade: Shade, water: Water) -> Span {
  first_brown = first_year_short_of(green_wear, water)
  first_bright = first_year_short_of(brown_wear, water)
  match shade {
    :green => Span { from: -100, to: first_brown - 1 }
    :brown => Span { from: first_brown, to: first_bright - 1 }
    :bright => Span { from: first_bright, to: 99 }
  }
}

// The first year that's too late for a sheet to get this much wear by the anniversary.
fn first_year_short_of(wear: Int, water: Water) -> Int {
  (anniversary - wear / weather.wear_after(1, water)) / days_a_year
}

// A sheet that's laid on a year's very first day ripens like those of the year before.
pub proof fn agrees_with_the_weather(day: WorkDay, water: Water, shade: Shade) {
  claim (weather.ripens_to(day, water) == shade)
    == span_for(shade, water).has((day - 1).floor_div(days_a_year))
}

pub proof fn gives_each_year_one_shade(year: Int, water: Water) {
  claim if 0 <= year <= 99 {
    Shade.all.count(shade => span_for(shade, water).has(year)) == 1
  }
}

// No route stops on the first day of a year in which the shade changes, so the year is enough.
pub proof fn is_true_at_every_stop(commission: Commission, water: Water, shade: Shade) {
  claim every stop in commission.stops {
    span_for(shade, water).has(stop.day / days_a_year)
      == (weather.ripens_to(stop.day, water) == shade)
  }
}
