// Proves that the roofer leaves time to press, at any frame rate.
part of stride

// The game doesn't call this. It's proved that, however long each frame takes, the roofer isn't
// past a star that's one or two stops ahead until more than 0.22 seconds have gone by, which is
// longer than any one frame. The limit on the frames keeps their roundings from adding up.
pub fn a_star_is_never_skipped(
  take job: Job,
  outlooks: [Outlook],
  start: Stride,
  gait: Gait,
  starred: Int,
  frames: [FrameSeconds],
) -> Bool {
  proved require start.is_unhurried() and not gait.is_hurrying and frames.size <= 100_000
  proved require job.step < starred <= job.step + 2 and has_star(job, outlooks, starred)
  claim result

  var stride = start, elapsed = 0.0
  for frame, seconds in frames {
    invariant stride.is_unhurried() and 0.0 <= elapsed <= 0.22
    invariant job.step <= starred <= job.step + 2 and has_star(job, outlooks, starred)
    invariant is_in_time(stride, starred - job.step, gait.pace, elapsed, frame)

    if elapsed + seconds > 0.22 { break }
    spec before = stride
    passed = stride.walk(job, outlooks, gait, seconds)
    proof stays_in_time(
      before,
      stride,
      starred - job.step,
      passed,
      gait.pace,
      elapsed,
      seconds,
      frame,
    )
    if job.step + passed > starred { return false }
    spec stops_to_go = starred - job.step
    for walked in 0..passed {
      invariant starred - job.step == stops_to_go - walked and has_star(job, outlooks, starred)

      job.walk_on()
    }

    elapsed += seconds
  }

  true
}

// Whether he's no farther on than if he had started at the edge of the starred panel, at a trot.
spec fn is_in_time(stride: Stride, stops_to_go: Int, pace: F64, elapsed: F64, frames: Int) -> Bool {
  stride.progress + overrun(stride.speed, pace) - F64(stops_to_go)
    <= (trot - pace) / 12.0 + pace * elapsed + F64(frames + 1) * 1e-8
}

proof fn stays_in_time(
  before: Stride,
  after: Stride,
  stops_to_go: Int,
  passed: Int,
  pace: Pace,
  elapsed: F64,
  seconds: FrameSeconds,
  frame: Int,
) {
  require before.is_unhurried() and after.is_unhurried() and 0 <= frame < 100_000
  require 0 <= stops_to_go <= 2
    and 0 <= passed <= 2
    and 0.0 <= elapsed <= 0.22
    and elapsed + seconds <= 0.22
  require is_in_time(before, stops_to_go, pace, elapsed, frame)
  require keeps_to(pace, before, after, passed, seconds)
  claim is_in_time(after, stops_to_go - passed, pace, elapsed + seconds, frame + 1)
  claim passed <= stops_to_go
}
