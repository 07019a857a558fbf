// The foreman knows when each panel is due. He gives the player hints, and his own work shows that
// every design can be made with the player's moves and the player's sheets.
import ./commission { Commission, suits }
import ./job { Job, spare_sheets }

// Whether a sheet that's laid at this step would give that panel its wanted shade.
fn is_chance(job: Job, step: Int, panel: Int) -> Bool {
  suits(job.commission.stops[step], panel, job.panels[panel].water, job.panels[panel].wanted)
}

pub fn would_replace(job: Job) -> Bool {
  if job.is_over() { return false }
  panel = job.stop().place.panel else return false
  not job.panels[panel].is_on_course() and is_chance(job, job.step, panel)
}

pub fn carry_out(commission: Commission) -> Job {
  claim result.is_over() and result.forecast() == commission.design
  claim result.sheets_left == spare_sheets

  var job = Job(commission)
  while not job.is_over() {
    invariant identical(job.commission, commission)
    invariant job.sheets_left == job.panels_off_course() + spare_sheets
    invariant every at, panel in job.panels {
      panel.is_on_course()
        or any step in job.step..commission.stops.size { is_chance(job, step, at) }
    }

    if would_replace(job) {
      _ = job.replace() catch _ { return job }
    }

    job.walk_on()
  }

  job
}

// A panel is `due` if it can be put right on this lap, and `waiting` if that takes a later one.
pub type Outlook = on_course | due | waiting | lost

fn outlook(job: Job, panel: Int) -> Outlook {
  require 0 <= panel < job.panels.size
  claim (result == :on_course) == (job.forecast()[panel] == job.commission.design[panel])

  if job.panels[panel].is_on_course() { return :on_course }
  if job.sheets_left == 0 { return :lost }

  for step in job.step..job.commission.stops.size {
    if is_chance(job, step, panel) {
      return if job.commission.stops[step].lap == job.stop().lap { :due } else { :waiting }
    }
  }

  :lost
}

pub fn outlooks(job: Job) -> List<Outlook> {
  claim result.size == job.panels.size
  claim every panel, shown in result { shown == outlook(job, panel) }

  List.filled_by(job.panels.size, panel => outlook(job, panel))
}

// The game calls none of what follows. Each function plays out something that the hints promise,
// and is proved to return true for every job.

// One press puts a tagged panel right. It's on this lap if the panel is due, and else on another.
pub fn a_tag_can_be_met(start: Job, panel: Int) -> Bool {
  require 0 <= panel < start.panels.size
  claim result

  promised = outlook(start, panel)
  if promised is :on_course | :lost { return true }

  var job = copy start
  while not job.is_over() and not is_chance(job, job.step, panel) {
    invariant identical(job.commission, start.commission) and identical(job.panels, start.panels)
    invariant job.sheets_left == start.sheets_left and job.step >= start.step
    invariant every step in start.step..job.step { not is_chance(start, step, panel) }

    job.walk_on()
  }

  _ = job.replace() catch _ { return false }
  job.panels[panel].is_on_course() and (job.stop().lap == start.stop().lap) == (promised == :due)
}

// Neither move takes a cross away, so no way of playing can put its panel right.
pub fn a_cross_is_final(take job: Job, panel: Int, presses: Bool) -> Bool {
  require 0 <= panel < job.panels.size
  claim result

  if outlook(job, panel) != :lost { return true }
  if presses {
    _ = job.replace() catch _ { return true }
  } else {
    job.walk_on()
  }

  outlook(job, panel) == :lost
}

// A press puts the panel underfoot right if it has a star, and never if it has to wait.
pub fn a_star_underfoot_means_press(take job: Job, panel: Int) -> Bool {
  require 0 <= panel < job.panels.size
  claim result

  shown = outlook(job, panel)
  if job.stop().place.panel != panel or shown == :on_course { return true }
  _ = job.replace() catch _ { return shown != :due }
  job.panels[panel].is_on_course() == (shown == :due)
}
