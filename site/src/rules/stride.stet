// The roofer's walk in real time. It decides when he reaches each stop, and nothing else.
import ./foreman { Outlook }
import ./job { Job }

// These are in stops a second.
const trot = 6.0
pub const sprint = 22.0

// `progress` runs from 0 as he comes onto a stop to 1 as he leaves it.
pub data Stride { progress: F64 = 0.5, speed: F64 = 0.0 }

// He trots over plain roof, and slows to `pace` a little before a panel that needs work. With
// hints, he slows only for those that are due, which would otherwise give the answer away.
pub fn wanted_speed(job: Job, outlooks: [Outlook], pace: F64, shows_hints: Bool) -> F64 {
  stops = job.commission.stops
  nearby = stops[job.step..min(job.step + 3, stops.size)]
    .filter_map(stop => stop.place.panel)
    .map(panel => outlooks[panel])
  if nearby.has(:due) or (nearby.has(:waiting) and not shows_hints) { pace } else { trot }
}

// Brings him to rest in the middle of his stop.
pub fn Stride.settle(edit self, seconds: F64) {
  @speed = 0.0
  @progress += (0.5 - @progress) * min(seconds * 6.0, 1.0)
}

// Returns the number of stops that he has moved on by.
pub fn Stride.advance(edit self, seconds: F64, wanted: F64) -> Int {
  @speed += (wanted - @speed) * min(seconds * 12.0, 1.0)
  @progress += @speed * seconds
  passed = @progress.floor()
  @progress -= passed
  passed.to_int_clamped()
}
