// The roofer's walk in real time. It decides when he reaches each stop, and nothing else.
import ./foreman { Outlook }
import ./job { Job }

part proofs/stride

// These are in stops a second.
const trot = 6.0
const sprint = 22.0

// His speed near a panel that needs work. The fastest leaves over a quarter of a second to press.
pub type Pace = F64 where 1.0 <= it <= 3.5

// A hidden tab gets no frames, so a longer gap counts as this many seconds.
pub const longest_frame = 0.2
pub type FrameSeconds = F64 where 0.0 <= it <= longest_frame

pub data Gait { pace: Pace, shows_hints: Bool, is_hurrying: Bool = false }

// `progress` runs from 0 as he comes onto a stop to 1 as he leaves it.
pub data Stride { progress: F64 = 0.5, speed: F64 = 0.0 }

// Whether he's going no faster than a trot, as he is unless he has just been hurried.
spec fn Stride.is_unhurried(self) -> Bool { 0.0 <= @progress <= 1.0 and 0.0 <= @speed <= trot }

// He trots over plain roof, and slows to `pace` a little before a panel that needs work. With
// hints, he slows only for those that are due, which would otherwise give the answer away.
fn wanted_speed(job: Job, outlooks: [Outlook], pace: Pace, shows_hints: Bool) -> F64 {
  claim identical(result, pace) or result == trot
  claim if nears_a_star(job, outlooks) { identical(result, pace) }

  stops = job.commission.stops
  nearby = stops[job.step..min(job.step + 3, stops.size)]
    .filter_map(stop => stop.place.panel)
    .map(panel => outlooks[panel])
  if nearby.has(:due) or (nearby.has(:waiting) and not shows_hints) { pace } else { trot }
}

// Brings him to rest in the middle of his stop.
pub fn Stride.settle(edit self, seconds: FrameSeconds) {
  @speed = 0.0
  @progress += (0.5 - @progress) * min(seconds * 6.0, 1.0)
}

// Walks for one frame, and returns the number of stops that he has moved on by.
pub fn Stride.walk(
  edit self,
  job: Job,
  outlooks: [Outlook],
  gait: Gait,
  seconds: FrameSeconds,
) -> Int {
  spec is_calm = (old self).is_unhurried() and not gait.is_hurrying

  // He looks two stops ahead, so no frame carries him over a panel that he hasn't slowed for.
  claim if is_calm { @is_unhurried() and 0 <= result <= 2 }
  claim if is_calm and nears_a_star(job, outlooks) {
    keeps_to(gait.pace, old self, self, result, seconds)
  }

  if gait.is_hurrying { return @advance(seconds, sprint) }
  @advance(seconds, wanted_speed(job, outlooks, gait.pace, gait.shows_hints))
}

fn Stride.advance(edit self, seconds: FrameSeconds, wanted: F64) -> Int {
  spec is_calm = (old self).is_unhurried() and 1.0 <= wanted <= trot
  claim if is_calm { @is_unhurried() and 0 <= result <= 2 }
  claim if is_calm { keeps_to(wanted, old self, self, result, seconds) }

  @speed = ease(@speed, wanted, seconds)
  @progress += @speed * seconds
  passed = @progress.floor()
  prove if is_calm { passed == 0.0 or passed == 1.0 or passed == 2.0 }
  prove if is_calm { F64(passed.to_int_clamped()) == passed }
  @progress -= passed
  prove if is_calm {
    passed + @progress <= old @progress + @speed * seconds + 1e-12
  }

  prove if is_calm { 0.0 <= @progress <= 1.0 and 0.0 <= @speed <= trot }
  prove if is_calm {
    @speed * seconds + overrun(@speed, wanted)
      <= wanted * seconds + overrun(old @speed, wanted) + 1e-10
  }

  prove if is_calm {
    passed + @progress + overrun(@speed, wanted)
      <= old @progress + overrun(old @speed, wanted) + wanted * seconds + 1e-9
  }

  passed.to_int_clamped()
}

fn ease(speed: F64, wanted: F64, seconds: FrameSeconds) -> F64 {
  spec is_calm = 0.0 <= speed <= trot and 1.0 <= wanted <= trot
  claim if is_calm { 0.0 <= result <= trot }
  claim if is_calm {
    result * seconds + overrun(result, wanted) <= wanted * seconds + overrun(speed, wanted) + 1e-10
  }

  // The clamp only stops a rounding from taking him past the speed that he wants.
  eased = speed + (wanted - speed) * min(seconds * 12.0, 1.0)
  eased.clamp(min(speed, wanted), max(speed, wanted))
}

// The extra ground that he covers while he slows to the wanted speed.
spec fn overrun(speed: F64, wanted: F64) -> F64 { max(speed - wanted, 0.0) / 12.0 }

// Whether he went no farther in a frame than this speed takes him, apart from slowing down to it.
spec fn keeps_to(speed: F64, before: Stride, after: Stride, passed: Int, seconds: F64) -> Bool {
  F64(passed) + after.progress + overrun(after.speed, speed)
    <= before.progress + overrun(before.speed, speed) + speed * seconds + 1e-9
}

spec fn nears_a_star(job: Job, outlooks: [Outlook]) -> Bool {
  any step in job.step..job.step + 3 { has_star(job, outlooks, step) }
}

spec fn has_star(job: Job, outlooks: [Outlook], step: Int) -> Bool {
  0 <= step < job.commission.stops.size
    and job.commission.stops[step].place.panel is some(panel)
    and outlooks.get(panel) == :due
}
