// The time lapse. It slows as the picture ripens, lingers at the anniversary, and runs on to green.
import ./weather { Day, anniversary, days_a_year, last_day }

const linger_seconds = 5.0

pub data Lapse { day: Day = 0, is_playing: Bool = true, seconds_lingered: F64 = 0.0 }

pub fn Lapse.advance(edit self, seconds: F64) {
  claim @day >= old @day

  // However long a frame takes, the anniversary isn't skipped.
  claim if old @day < anniversary { @day <= anniversary }

  // It moves in each frame that it plays, except while it lingers, and stops only at its end.
  claim if old @is_playing and old @day < last_day {
    (@day == old @day) == (old @day == anniversary and old @seconds_lingered < linger_seconds)
  }

  claim if old @is_playing { @is_playing == (@day < last_day) } else { identical(self, old self) }

  if not @is_playing { return }
  if @day == anniversary and @seconds_lingered < linger_seconds {
    @seconds_lingered += seconds
    return
  }

  years_away = F64((@day - anniversary).abs()) / F64(days_a_year)
  years_a_second = min(4.0 + years_away, 16.0)
  days = (seconds * years_a_second * F64(days_a_year)).to_int_clamped(1, last_day)
  @day = min(@day + days, if @day < anniversary { anniversary } else { last_day })
  @is_playing = @day < last_day
}

// Playing from the end starts again.
pub fn Lapse.toggle(edit self) {
  if @day == last_day { self = Lapse {} } else { @is_playing = not @is_playing }
}
