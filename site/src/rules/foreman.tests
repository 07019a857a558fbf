import ./helpers { each_request, request_for }

test "the foreman makes each of the town's designs, with a sheet for each panel that isn't green" {
  commission = each_request().commission
  job = carry_out(commission)
  expect job.forecast() == commission.design
  expect job.sheets_used() == commission.sheets_needed()
}

fn walk_to(edit job: Job, step: Int) {
  while job.step < step { job.walk_on() }
}

// Panel 15 is brown and in the open. It's visited at steps 19, 99 and 179: years 7, 41 and 74.
test "a panel waits, comes due, and is lost once its last chance has gone" {
  var job = Job(request_for("acorn").commission)
  expect outlook(job, 0) == :on_course
  walk_to(edit job, 19)
  expect outlook(job, 15) == :waiting and not would_replace(job)
  walk_to(edit job, 99)
  expect outlook(job, 15) == :due and would_replace(job)
  job.walk_on()
  expect outlook(job, 15) == :lost
}

test "a panel that was replaced too early can be put right with a spare sheet" {
  var job = Job(request_for("acorn").commission)
  walk_to(edit job, 19)
  _ = job.replace()
  expect outlook(job, 15) == :waiting
  walk_to(edit job, 99)
  _ = job.replace()
  expect outlook(job, 15) == :on_course
}

test "the last sheet keeps the tags up, and once it's gone every one is a cross" {
  var job = Job(request_for("acorn").commission)
  walk_to(edit job, 8)
  for _ in 0..38 {
    _ = job.replace()
    job.walk_on()
  }

  // Panel 15 is due on the second lap, and the bright panel 40 has to wait for the third.
  walk_to(edit job, 88)
  expect job.sheets_left == 1
  expect (outlooks(job)[15], outlooks(job)[40]) == (:due, :waiting)
  _ = job.replace()
  expect (outlooks(job)[15], outlooks(job)[40]) == (:lost, :lost)
  expect outlooks(job).all(shown => shown is :on_course | :lost)
}
