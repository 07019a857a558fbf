import ./catalog { Request }
import ./commission { Commission }
import ./helpers { each_request, each_request_without_baffles, request_for }
import ./link
import ./weather { Shade }

test "the roofer covers the same ground at any frame rate" {
  frames_a_second = each(10, 60, 144)
  var stride = Stride {}, passed = 0
  for _ in 0..10 * frames_a_second { passed += stride.advance(1.0 / F64(frames_a_second), 3.0) }
  expect passed == 30
}

test "the roofer slows down from two stops before the acorn's stalk until he's past it" {
  (step, speed) = each((9, 6.0), (10, 2.0), (12, 2.0), (13, 6.0), (240, 6.0))
  var job = Job(request_for("acorn").commission)
  for _ in 0..step { job.walk_on() }
  expect wanted_speed(job, foreman.outlooks(job), 2.0, false) == speed
  expect wanted_speed(job, foreman.outlooks(job), 2.0, true) == speed
}

test "without hints, the roofer's speed doesn't tell a panel that's due from one that has to wait" {
  var job = Job(request_for("acorn").commission)
  for _ in 0..48 { job.walk_on() }
  expect wanted_speed(job, foreman.outlooks(job), 2.0, false) == 2.0
  expect wanted_speed(job, foreman.outlooks(job), 2.0, true) == 6.0
}

// Plays a century without pausing. The player presses only once a panel that's due has been shown
// underfoot for `reaction` seconds. The frames take the times in `frames`, over and over.
fn play(request: Request, shows_hints: Bool, frames: [F64], reaction: F64) -> Job {
  play_on(request.commission, Gait { pace: request.pace, shows_hints }, frames, reaction)
}

fn play_on(commission: Commission, gait: Gait, frames: [F64], reaction: F64) -> Job {
  var job = Job(commission), stride = Stride {}, frame = 0, underfoot = 0.0
  var outlooks = foreman.outlooks(job)
  while not job.is_over() {
    seconds = frames[frame % frames.size]
    frame += 1
    underfoot += seconds
    if underfoot >= reaction and foreman.would_replace(job) {
      _ = job.replace()
      outlooks = foreman.outlooks(job)
    }

    for _ in 0..stride.walk(job, outlooks, gait, min(seconds, longest_frame)) {
      job.walk_on()
      outlooks = foreman.outlooks(job)
      underfoot = 0.0
    }
  }

  job
}

// Each has the times that frames take, and how long a player can then count on having. A panel
// comes and goes only at a frame, so long frames can leave less. The last two screens stutter.
const screens: List<(List<F64>, F64)> = [
  ([1.0 / 240.0], 0.28),
  ([1.0 / 60.0], 0.28),
  ([1.0 / 30.0], 0.25),
  ([1.0 / 10.0], 0.19),
  ([0.15], 0.15),
  ([0.2], 0.2),
  ([1.0], 1.0),
  ([0.016, 0.016, 0.05], 0.24),
  ([0.2, 0.0, 0.016, 0.016, 0.016, 0.016, 0.016, 0.016, 0.016], 0.09),
]

test "each of the town's designs can be made as the roofer walks, on a fast screen or a slow one" {
  set_time_limit(120s)
  request = each_request()
  (frames, reaction) = screens[each(0..screens.size)]
  job = play(request, each(true, false), frames, reaction)
  expect job.forecast() == request.commission.design and job.sheets_left == 5
}

// The gaps between its panels set how fast the roofer is going as he comes up to each one.
test "a linked design can be made as the roofer walks, however its panels are spaced" {
  set_time_limit(120s)
  base = each_request()
  gap = each(1, 2, 3, 4, 5, 9)
  design = List.filled_by(base.commission.design.size, panel => {
    shade: Shade = if panel / gap % 3 == 0 { :brown } else { :bright }
    if panel % gap == 0 and base.commission.allows(panel, shade) { shade } else { Shade.green }
  })

  drawn = base.commission.with_design(design) else panic("it was refused")
  linked = link.decode(link.encode(base.id, drawn))
  expect linked.pace == base.pace
  (seconds, reaction) = each((1.0 / 60.0, 0.28), (0.2, 0.2))
  expect play(linked, true, [seconds], reaction).forecast() == design
}

test "the extra lap leaves as much time for each press" {
  set_time_limit(120s)
  request = each_request_without_baffles()
  longer = request.commission.with_extra_lap() else panic("it was refused")
  (frames, reaction) = screens[each(0..screens.size)]
  gait = Gait { pace: request.pace, shows_hints: each(true, false) }
  job = play_on(longer, gait, frames, reaction)
  expect job.forecast() == request.commission.design and job.sheets_left == 5
}

test "the roofer doesn't wait for a player who takes a second" {
  request = each_request()
  expect play(request, false, [0.1], 1.0).sheets_used() == 0
}
