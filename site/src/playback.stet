// The time lapse that's showing, of the foreman's example or of the player's own century.
import ./rules/lapse { Lapse }
import ./rules/weather { anniversary, days_a_year }
import ./sound

pub var prefers_stillness = Window.matches_media("(prefers-reduced-motion: reduce)")
pub var lapse = at_anniversary()

fn at_anniversary() -> Lapse {
  Lapse { day: anniversary, is_playing: not @prefers_stillness }
}

pub fn open_example() { @lapse = at_anniversary() }

pub fn loop_example(seconds: F64) {
  if not @lapse.is_playing { return }
  @lapse.advance(seconds)
  if not @lapse.is_playing { @lapse = Lapse {} }
}

pub fn open_century() {
  if @prefers_stillness {
    @lapse = at_anniversary()
    sound.peal()
  } else {
    @lapse = Lapse {}
  }
}

pub fn play_century(seconds: F64) {
  was_early = @lapse.day < anniversary
  @lapse.advance(seconds)
  if was_early and @lapse.day == anniversary { sound.peal() }
}

pub fn toggle() { @lapse.toggle() }

pub fn show_year(year: Int) {
  @lapse = Lapse { day: year * days_a_year, is_playing: false }
}
