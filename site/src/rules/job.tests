import ./helpers { request_for }

// The acorn's lap has eight stops on the ladder, so step 12 is on panel 4, its sheltered brown
// stalk.
fn acorn_at(step: Int) -> Job {
  var job = Job(request_for("acorn").commission)
  for _ in 0..step { job.walk_on() }
  job
}

test "a replacement uses a sheet, and changes the forecast for the panel underfoot" {
  var job = acorn_at(12)
  expect (job.sheets_left, job.panels_off_course()) == (39, 34)
  expect job.replace() == 4
  expect (job.sheets_left, job.sheets_used(), job.panels_off_course()) == (38, 1, 33)
  expect job.forecast()[3..6] == [:green, :brown, :green]
}

test "no sheet is laid on the ladder, twice at one stop, or after the anniversary" {
  var climbing = acorn_at(7), standing = acorn_at(8), done = acorn_at(300)
  expect climbing.replace() fails Refusal.on_ladder
  _ = standing.replace()
  expect standing.replace() fails Refusal.just_replaced
  expect done.replace() fails Refusal.century_over
  expect done.today() == anniversary
}

test "the sheets run out" {
  var job = acorn_at(8)
  for _ in 0..39 {
    _ = job.replace()
    job.walk_on()
  }

  expect job.replace() fails Refusal.no_sheets
}

// The model ages every panel at each step, where the code looks back at a history.
test "wear matches a model that adds it up as the roofer walks" (walks: List<u8>) {
  var job = Job(request_for("herring").commission)
  var wear = List.filled(job.panels.size, 170 * 365)
  for steps in walks {
    for _ in 0..steps % 40 {
      yesterday = job.today()
      job.walk_on()
      for at, water in job.commission.roof.water {
        wear[at] += (job.today() - yesterday) * (water + 1)
      }
    }

    replaced = job.replace() catch _ { continue }
    wear[replaced] = 0
  }

  expect job.panels.map(panel => panel.wear_on(job.today())) == wear
}
