// The century that's being played. Every change to the roof goes through a Job, which keeps the
// rules.
import ./letter
import ./rules/commission { Commission }
import ./rules/foreman
import ./rules/job { Job }
import ./rules/stride { FrameSeconds, Gait, Stride }
import ./rules/verdict { judge }
import ./saved
import ./sound
import ./words

const strike_seconds = 0.45

// The latest blow of the hammer, whose `age` runs from 0 to 1.
pub data Strike { panel: Int, age: F64 = 0.0 }

pub var job = Job(letter.planning.request.commission)
pub var stride = Stride {}
pub var is_paused = false
var is_hurrying = false
var had_hints = false

// What the latest press did, or the opening advice until there has been one.
pub var remark = ""
pub var strike: Strike? = none

pub live outlooks = foreman.outlooks(@job)

pub live verdict = judge(
  @job.panels_off_course(),
  @job.commission.sheets_needed(),
  @had_hints,
  letter.planning.has_extra_lap,
)

// With hints, the roofer waits on a panel that's due until a new player has found the hammer.
pub live awaits_first_press =
  saved.shows_hints and not @is_hurrying and @job.sheets_used() == 0 and foreman.would_replace(@job)

pub fn begin(take commission: Commission) {
  @job = Job(commission)
  @stride = Stride {}
  @is_paused = false
  @is_hurrying = false
  @remark = words.first_advice
  @strike = none
  @had_hints = saved.shows_hints or letter.planning.had_help
}

pub fn pass_time(seconds: FrameSeconds) {
  if saved.shows_hints { @had_hints = true }
  fade_strike(seconds)
  if not @is_paused { walk(seconds) }
}

fn fade_strike(seconds: F64) {
  latest = @strike else return
  age = latest.age + seconds / strike_seconds
  @strike = if age < 1.0 { Strike { ..latest, age } } else { none }
}

fn walk(seconds: FrameSeconds) {
  if @awaits_first_press {
    @stride.settle(seconds)
    return
  }

  pace = letter.planning.request.pace
  gait = Gait { pace, shows_hints: saved.shows_hints, is_hurrying: @is_hurrying }
  for _ in 0..@stride.walk(@job, @outlooks, gait, seconds) { @job.walk_on() }
}

// While the game is paused, it can be played a stop at a time.
pub fn step() {
  if not @is_paused { return }
  @stride = Stride {}
  @job.walk_on()
}

pub fn set_paused(wants_pause: Bool) {
  @is_paused = wants_pause
  @is_hurrying = false
}

pub fn set_hurrying(wants_hurry: Bool) { @is_hurrying = wants_hurry and not @is_paused }

// The years shouldn't slip by unseen, and a key that's let go in another window is never reported.
task pause_when_away {
  loop {
    await Window.wait_for(["blur", "visibilitychange"])
    set_paused(true)
  }
}

pub fn replace_panel() {
  was_needed = foreman.would_replace(@job)
  panel = @job.replace() catch refusal {
    @remark = words.refusal(refusal)
    return
  }

  if was_needed { sound.ring_true(@job.sheets_used()) } else { sound.clank() }
  @strike = Strike { panel }
  @remark = words.replacement(@job.panels[panel], @outlooks[panel], was_needed)
}
