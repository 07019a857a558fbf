import ./catalog

test "the roofer covers the same ground at any frame rate" {
  frames_a_second = each(10, 60, 144)
  var stride = Stride {}, passed = 0
  for _ in 0..10 * frames_a_second { passed += stride.advance(1.0 / F64(frames_a_second), 3.0) }
  expect passed == 30
}

test "he slows down from two stops before the acorn's stalk until he's past it" {
  (step, speed) = each((9, 6.0), (10, 2.0), (12, 2.0), (13, 6.0), (240, 6.0))
  var job = Job(catalog.requests[0].commission)
  for _ in 0..step { job.walk_on() }
  expect wanted_speed(job, foreman.outlooks(job), 2.0, false) == speed
  expect wanted_speed(job, foreman.outlooks(job), 2.0, true) == speed
}

test "without hints, his speed doesn't tell a panel that's due from one that has to wait" {
  var job = Job(catalog.requests[0].commission)
  for _ in 0..48 { job.walk_on() }
  expect wanted_speed(job, foreman.outlooks(job), 2.0, false) == 2.0
  expect wanted_speed(job, foreman.outlooks(job), 2.0, true) == 6.0
}
