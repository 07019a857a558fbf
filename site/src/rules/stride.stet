// The roofer's walk in real time. It decides when he reaches each stop, and nothing else.
import ./foreman { Outlook }
import ./job { Job }

// These are in stops a second.
const trot = 6.0
const sprint = 22.0

// `progress` runs from 0 as he comes onto a stop to 1 as he leaves it.
pub data Stride { progress: F64 = 0.5, speed: F64 = 0.0 }

// He trots over plain roof, and slows to `pace` a little before any panel that still needs work.
pub fn wanted_speed(job: Job, outlooks: [Outlook], pace: F64, is_hurrying: Bool) -> F64 {
  if is_hurrying { return sprint }
  stops = job.commission.stops
  nearby = stops[job.step..min(job.step + 3, stops.size)].filter_map(stop => stop.place.panel)
  if nearby.any(panel => outlooks[panel] is :due | :waiting) { pace } else { trot }
}

// Returns the number of stops that he has moved on by.
pub fn Stride.advance(edit self, seconds: F64, wanted: F64) -> Int {
  @speed += (wanted - @speed) * min(seconds * 12.0, 1.0)
  @progress += @speed * seconds
  passed = @progress.floor()
  @progress -= passed
  passed.to_int_clamped()
}
