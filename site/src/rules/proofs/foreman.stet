// The game calls none of these. Each plays out something that the hints promise, with the player's
// own moves, and is proved to return true for every job.
part of foreman

// One press puts a tagged panel right. It's on this lap if the panel is due, and else on another.
pub fn a_tag_can_be_met(start: Job, panel: Int) -> Bool {
  require 0 <= panel < start.panels.size
  claim result

  promised = outlook(start, panel)
  if promised is :on_course | :lost { return true }

  var job = copy start
  while not job.is_over() and not is_chance(job, job.step, panel) { job.walk_on() }

  _ = job.replace() catch _ { return false }
  job.panels[panel].is_on_course() and (job.stop().lap == start.stop().lap) == (promised == :due)
}

// Neither move takes a cross away, so no way of playing can put its panel right.
pub fn a_cross_is_final(take job: Job, panel: Int, presses: Bool) -> Bool {
  require 0 <= panel < job.panels.size
  claim result

  if outlook(job, panel) != :lost { return true }
  if presses {
    _ = job.replace() catch _ { return true }
  } else {
    job.walk_on()
  }

  outlook(job, panel) == :lost
}

// A press puts the panel underfoot right if it has a star, and never if it has to wait.
pub fn a_star_underfoot_means_press(take job: Job, panel: Int) -> Bool {
  require 0 <= panel < job.panels.size
  claim result

  shown = outlook(job, panel)
  if job.stop().place.panel != panel or shown == :on_course { return true }
  _ = job.replace() catch _ { return shown != :due }
  job.panels[panel].is_on_course() == (shown == :due)
}

// However the job has been played so far, it can end in a perfect roof unless the page says not.
pub fn a_roof_with_no_warning_can_be_made(job: Job) -> Bool {
  claim result

  if outlooks(job).has(:lost) or sheets_short(job) > 0 { return true }
  finish(job).forecast() == job.commission.design
}

// The warning is no false alarm: after it, no moves end in a perfect roof.
pub fn a_shortage_is_final(take job: Job, presses: [Bool]) -> Bool {
  claim result

  if sheets_short(job) == 0 { return true }
  for is_press in presses {
    invariant job.panels_off_course() > job.sheets_left

    if is_press {
      _ = job.replace() catch _ { continue }
    } else {
      job.walk_on()
    }
  }

  job.forecast() != job.commission.design
}
