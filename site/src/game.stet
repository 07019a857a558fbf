// The state of play. Every change to the roof goes through a Job, which keeps the rules.
import router
import widgets/dialog
import widgets/toasts
import ./letter
import ./playback
import ./rules/catalog { Request }
import ./rules/foreman
import ./rules/job { Job }
import ./rules/link
import ./rules/stride { FrameSeconds, Gait, Stride }
import ./rules/verdict { judge }
import ./saved
import ./sound
import ./words

// On a roof that takes baffles, `planning` stands in for `briefing`.
pub type Phase = briefing | planning | working | unveiled | designing

const strike_seconds = 0.45

// The latest blow of the hammer, whose `age` runs from 0 to 1.
pub data Strike { panel: Int, age: F64 = 0.0 }

pub var phase = Phase.briefing
pub var job = Job(catalog.requests[0].commission)
pub var stride = Stride {}
pub var is_paused = false
var is_hurrying = false
var had_hints = false

// What the latest press did.
pub var remark = ""
pub var strike: Strike? = none

pub live outlooks = foreman.outlooks(@job)

pub live verdict = judge(
  @job.panels_off_course(),
  @job.commission.sheets_needed(),
  @had_hints,
  letter.planning.has_extra_lap,
)

// With hints, the roofer waits on a panel that's due until a new player has found the hammer.
pub live awaits_first_press =
  saved.shows_hints and not @is_hurrying and @job.sheets_used() == 0 and foreman.would_replace(@job)

// The phases share one side panel, which would otherwise stay scrolled as the last one left it.
fn enter(next: Phase) {
  @phase = next
  Window.scroll("side-panel", 0, 0)
}

pub fn take_up(take request: Request) {
  letter.open(request)
  show_letter()
}

// This keeps the extra lap, the baffles, and any help that the foreman gave with them.
pub fn show_letter() {
  playback.open_example()
  letter.clear_refusal()
  enter(if letter.planning.roof.takes_baffles() { :planning } else { :briefing })
}

// The verdict goes by this switch, so it's fixed from a century's start until the letter is back.
pub fn toggle_extra_lap() {
  if @phase == :briefing { letter.toggle_extra_lap() }
}

pub fn open_studio() { enter(:designing) }

task open_linked_design {
  code = router.query("design") else return
  linked = link.decode(code) catch refusal {
    toasts.show(words.refused_link(refusal), kind: :error)
    return
  }

  take_up(linked)
}

live has_work_to_lose = @phase == :working and @job.sheets_used() > 0

// Asks before work that has been done is thrown away.
pub fn may_leave() -> Bool {
  if not @has_work_to_lose { return true }
  set_paused(true)
  await dialog.confirm(
    "Abandon this century?",
    detail: "The sheets that you've laid will be lost.",
    accept: "Abandon",
    decline: "Keep working",
  )
}

// A century isn't saved, so the browser asks too, before the page is reloaded or left.
task guard_work {
  run while @has_work_to_lose

  await router.ask_before_leaving("Abandon this century?")
}

pub fn start() {
  @job = Job(letter.commission else return)
  @stride = Stride {}
  @is_paused = false
  @is_hurrying = false
  @remark = words.first_advice
  @strike = none
  @had_hints = saved.shows_hints or letter.planning.had_help
  enter(:working)

  // On a phone, this brings the roof, the hammer and the almanac into view together.
  Window.scroll_to("stage")
}

pub fn pass_time(seconds: FrameSeconds) {
  match @phase {
    :briefing => playback.loop_example(seconds)
    :working => {
      if saved.shows_hints { @had_hints = true }
      fade_strike(seconds)
      if not @is_paused { walk(seconds) }
    }
    :unveiled => playback.play_century(seconds)
    :planning | :designing => return
  }
}

fn fade_strike(seconds: F64) {
  latest = @strike else return
  age = latest.age + seconds / strike_seconds
  @strike = if age < 1.0 { Strike { ..latest, age } } else { none }
}

fn walk(seconds: FrameSeconds) {
  if @awaits_first_press {
    @stride.settle(seconds)
    return
  }

  gait = Gait {
    pace: letter.planning.request.pace,
    shows_hints: saved.shows_hints,
    is_hurrying: @is_hurrying,
  }

  for _ in 0..@stride.walk(@job, @outlooks, gait, seconds) { walk_on() }
}

fn walk_on() {
  if @job.is_over() { return }
  @job.walk_on()
  if @job.is_over() { unveil() }
}

fn unveil() {
  if letter.planning.request.id != catalog.custom_id {
    saved.keep_if_best(letter.planning.request.id, @verdict)
  }

  enter(:unveiled)
  playback.open_century()
}

pub fn set_paused(wants_pause: Bool) {
  @is_paused = wants_pause
  @is_hurrying = false
}

pub fn set_hurrying(wants_hurry: Bool) { @is_hurrying = wants_hurry and not @is_paused }

// While the game is paused, it can be played a stop at a time.
pub fn step() {
  if @phase != :working or not @is_paused { return }
  @stride = Stride {}
  walk_on()
}

// The years shouldn't slip by unseen, and a key that's let go in another window is never reported.
task pause_when_away {
  loop {
    await Window.wait_for(["blur", "visibilitychange"])
    set_paused(true)
  }
}

pub fn replace_panel() {
  if @phase != :working { return }
  was_needed = foreman.would_replace(@job)
  panel = @job.replace() catch refusal {
    @remark = words.refusal(refusal)
    return
  }

  if was_needed { sound.ring_true(@job.sheets_used()) } else { sound.clank() }
  @strike = Strike { panel }
  @remark = words.replacement(@job.panels[panel], @outlooks[panel], was_needed)
}
