// The years in which to lay a sheet, to get each shade at the anniversary.
import ./catalog
import ./weather { Shade, Water, WorkDay, anniversary, brown_wear, days_a_year, green_wear }

// It begins just after the start of the year `from`, which may be before the century does.
pub data Span { from: Int, to: Int }

spec fn Span.has(self, year: Int) -> Bool { @from <= year <= @to }

pub fn span_for(shade: Shade, water: Water) -> Span {
  (last_green, last_brown) = (last_year_for(green_wear, water), last_year_for(brown_wear, water))
  match shade {
    :green => Span { from: -100, to: last_green }
    :brown => Span { from: last_green, to: last_brown }
    :bright => Span { from: last_brown, to: 100 }
  }
}

fn last_year_for(wear: Int, water: Water) -> Int {
  (anniversary - wear / weather.wear_after(1, water)) / days_a_year
}

pub proof fn agrees_with_the_weather(day: WorkDay, water: Water, shade: Shade) {
  claim (weather.ripens_to(day, water) == shade)
    == (span_for(shade, water).from * days_a_year < day <= span_for(shade, water).to * days_a_year)
}

pub proof fn gives_each_year_one_shade(year: Int, water: Water) {
  claim if 0 <= year <= 99 { Shade.all.count(shade => span_for(shade, water).has(year)) == 1 }
}

pub proof fn is_true_at_every_stop() {
  claim every request in catalog.requests {
    every stop in request.commission.stops {
      every water in 0..=3 {
        every shade: Shade {
          span_for(shade, water).has(stop.day / days_a_year)
            == (weather.ripens_to(stop.day, water) == shade)
        }
      }
    }
  }
}
