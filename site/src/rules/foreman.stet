// The foreman knows when each panel is due. He gives the player hints, and his own work shows that
// every design can be made with the player's moves and the player's sheets.
import ./commission { Commission, suits }
import ./job { Job, spare_sheets }

part proofs/foreman

// Whether a sheet that's laid at this step would give that panel its wanted shade.
fn is_chance(job: Job, step: Int, panel: Int) -> Bool {
  suits(job.commission.stops[step], panel, job.panels[panel].water, job.panels[panel].wanted)
}

pub fn would_replace(job: Job) -> Bool {
  if job.is_over() { return false }
  panel = job.stop().place.panel else return false
  not job.panels[panel].is_on_course() and is_chance(job, job.step, panel)
}

pub fn carry_out(commission: Commission) -> Job {
  claim result.is_over() and result.forecast() == commission.design
  claim result.sheets_left == spare_sheets

  finish(Job(commission))
}

// Whether every panel that's off course has a chance still to come.
spec fn has_time_for_all(job: Job) -> Bool {
  every at, panel in job.panels {
    panel.is_on_course()
      or any step in job.step..job.commission.stops.size { is_chance(job, step, at) }
  }
}

// The foreman takes over a job, and wastes nothing from there on.
fn finish(start: Job) -> Job {
  proved require has_time_for_all(start) and start.sheets_left >= start.panels_off_course()
  claim result.is_over() and result.forecast() == start.commission.design
  claim result.sheets_left == start.sheets_left - start.panels_off_course()

  var job = copy start
  while not job.is_over() {
    invariant identical(job.commission, start.commission) and has_time_for_all(job)
    invariant job.sheets_left - job.panels_off_course()
      == start.sheets_left - start.panels_off_course()

    if would_replace(job) {
      _ = job.replace() catch _ { return job }
    }

    job.walk_on()
  }

  job
}

// A panel is `due` if it can be put right on this lap, and `waiting` if that takes a later one.
pub type Outlook = on_course | due | waiting | lost

fn outlook(job: Job, panel: Int) -> Outlook {
  require 0 <= panel < job.panels.size
  claim (result == :on_course) == (job.forecast()[panel] == job.commission.design[panel])
  claim if result is :due | :waiting {
    any step in job.step..job.commission.stops.size { is_chance(job, step, panel) }
  }

  if job.panels[panel].is_on_course() { return :on_course }
  if job.sheets_left == 0 { return :lost }

  for step in job.step..job.commission.stops.size {
    if is_chance(job, step, panel) {
      return if job.commission.stops[step].lap == job.stop().lap { :due } else { :waiting }
    }
  }

  :lost
}

pub fn outlooks(job: Job) -> List<Outlook> {
  claim result.size == job.panels.size
  claim every panel, shown in result { shown == outlook(job, panel) }

  List.filled_by(job.panels.size, panel => outlook(job, panel))
}

// How many more tags there are than sheets.
pub fn sheets_short(job: Job) -> Int {
  // A panel that's off course has either a tag or a cross.
  claim result == max(
    job.panels_off_course() - outlooks(job).count(shown => shown == :lost) - job.sheets_left,
    0,
  )

  max(outlooks(job).count(shown => shown is :due | :waiting) - job.sheets_left, 0)
}
