// The phase that the game is in, and every move from one phase to another.
import ./century
import ./letter
import ./playback
import ./rules/catalog { Request }
import ./rules/stride { FrameSeconds }
import ./saved

// On a roof that takes baffles, `planning` stands in for `briefing`.
pub type Phase = briefing | planning | working | unveiled | designing

pub var phase = Phase.briefing

// The phases share one side panel, which would otherwise stay scrolled as the last one left it.
fn enter(next: Phase) {
  @phase = next
  Window.scroll("side-panel", 0, 0)
}

pub fn take_up(take request: Request) {
  letter.open(request)
  show_letter()
}

// This keeps the extra lap, the baffles, and any help that the foreman gave with them.
pub fn show_letter() {
  playback.open_example()
  letter.clear_refusal()
  enter(if letter.planning.roof.takes_baffles() { :planning } else { :briefing })
}

// The verdict goes by this switch, so it's fixed from a century's start until the letter is back.
pub fn toggle_extra_lap() {
  if @phase == :briefing { letter.toggle_extra_lap() }
}

pub fn open_studio() { enter(:designing) }

pub fn start() {
  century.begin(letter.commission else return)
  enter(:working)

  // On a phone, this brings the roof, the hammer and the almanac into view together.
  Window.scroll_to("stage")
}

pub fn pass_time(seconds: FrameSeconds) {
  match @phase {
    :briefing => playback.loop_example(seconds)
    :working => {
      century.pass_time(seconds)
      unveil_if_over()
    }
    :unveiled => playback.play_century(seconds)
    :planning | :designing => return
  }
}

pub fn step() {
  if @phase != :working { return }
  century.step()
  unveil_if_over()
}

fn unveil_if_over() {
  if not century.job.is_over() { return }
  id = letter.planning.request.id
  if id != catalog.custom_id { saved.keep_if_best(id, century.verdict) }
  enter(:unveiled)
  playback.open_century()
}
