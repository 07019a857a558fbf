// The roofer's walk in real time. It decides when he reaches each stop, and nothing else.
import ./foreman { Outlook }
import ./job { Job }

// These are in stops a second.
const trot = 6.0
const sprint = 22.0

// His speed near a panel that needs work. The fastest leaves over a quarter of a second to press.
pub type Pace = F64 where 1.0 <= it <= 3.5

// A hidden tab gets no frames, so a longer gap counts as this many seconds.
pub const longest_frame = 0.2
pub type FrameSeconds = F64 where 0.0 <= it <= longest_frame

pub data Gait { pace: Pace, shows_hints: Bool, is_hurrying: Bool = false }

// `progress` runs from 0 as he comes onto a stop to 1 as he leaves it.
pub data Stride { progress: F64 = 0.5, speed: F64 = 0.0 }

// He trots over plain roof, and slows to `pace` a little before a panel that needs work. With
// hints, he slows only for those that are due, which would otherwise give the answer away.
fn wanted_speed(job: Job, outlooks: [Outlook], pace: Pace, shows_hints: Bool) -> F64 {
  stops = job.commission.stops
  nearby = stops[job.step..min(job.step + 3, stops.size)]
    .filter_map(stop => stop.place.panel)
    .map(panel => outlooks[panel])
  if nearby.has(:due) or (nearby.has(:waiting) and not shows_hints) { pace } else { trot }
}

// Brings him to rest in the middle of his stop.
pub fn Stride.settle(edit self, seconds: FrameSeconds) {
  @speed = 0.0
  @progress += (0.5 - @progress) * min(seconds * 6.0, 1.0)
}

// Walks for one frame, and returns the number of stops that he has moved on by.
pub fn Stride.walk(
  edit self,
  job: Job,
  outlooks: [Outlook],
  gait: Gait,
  seconds: FrameSeconds,
) -> Int {
  if gait.is_hurrying { return @advance(seconds, sprint) }
  @advance(seconds, wanted_speed(job, outlooks, gait.pace, gait.shows_hints))
}

fn Stride.advance(edit self, seconds: FrameSeconds, wanted: F64) -> Int {
  @speed += (wanted - @speed) * min(seconds * 12.0, 1.0)
  @progress += @speed * seconds
  passed = @progress.floor()
  @progress -= passed
  passed.to_int_clamped()
}
