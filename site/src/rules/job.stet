// One century's work on a commission. Walking on and replacing a panel are the only moves.
import ./commission { Commission }
import ./panel { Panel }
import ./route { Stop }
import ./weather { Day, Shade, anniversary }

pub const spare_sheets = 5

pub type Job {
  pub readonly commission: Commission,
  pub readonly panels: List<Panel>,
  // The roofer's place in the commission's stops, which is just past the last once the job is over.
  pub readonly step: Int,
  pub readonly sheets_left: Int,
}
  claim 0 <= @step <= @commission.stops.size
  claim @panels.size == @commission.design.size
  claim every at, panel in @panels {
    panel.water == @commission.roof.water[at] and panel.wanted == @commission.design[at]
  }
  // Each sheet that the town supplied is still in stock, or was used by exactly one replacement.
  claim @sheets_left >= 0
  claim @sheets_left + @panels.sum(panel => panel.replaced_on.size)
    == @commission.sheets_needed() + spare_sheets
  // Each sheet was laid on a day when the route put the roofer on its panel.
  claim every at, panel in @panels {
    every day in panel.replaced_on {
      any stop in @commission.stops { stop.day == day and stop.place.panel == at }
    }
  }

pub type Refusal = century_over | on_ladder | just_replaced | no_sheets

pub fn Job.new(take commission: Commission) -> Job {
  claim result.step == 0 and identical(result.commission, commission)
  claim result.sheets_left == result.panels_off_course() + spare_sheets

  var panels = List<Panel>()
  for at, wanted in commission.design {
    panels.push(Panel { water: commission.roof.water[at], wanted })
  }

  sheets_left = commission.sheets_needed() + spare_sheets
  Job { commission, panels, step: 0, sheets_left }
}

pub fn Job.is_over(self) -> Bool { @step == @commission.stops.size }

// The roofer stays at the last stop once the job is over.
pub fn Job.stop(self) -> Stop { @commission.stops[min(@step, @commission.stops.size - 1)] }

pub fn Job.today(self) -> Day {
  if @is_over() { anniversary } else { @stop().day }
}

pub fn Job.walk_on(edit self) {
  claim identical(self, Job { ..old self, step: @step })
  claim if old @is_over() { @is_over() }
  claim old @is_over() or (@step == old @step + 1 and @today() > old @today())

  if not @is_over() { @step += 1 }
}

spec fn Job.can_take_a_sheet(self) -> Bool {
  underfoot = @stop().place.panel else return false
  panel = @panels.get(underfoot) else return false
  not @is_over() and @sheets_left > 0 and panel.replaced_on.last() != @stop().day
}

// Lays a new sheet on the panel underfoot, and returns that panel's number.
pub fn Job.replace(edit self) -> Int {
  claim @step == old @step and identical(@commission, old @commission)
  claim if fails { identical(self, old self) }
  claim succeeds == (old self).can_take_a_sheet()
  claim if succeeds {
    @stop().place.panel == result and @panels[result].wear_on(@today()) == 0
  }

  claim if succeeds {
    @panels[result].replaced_on == (old @panels)[result].replaced_on + [@stop().day]
  }

  claim if succeeds { @sheets_left == old @sheets_left - 1 }
  claim if succeeds {
    every at, panel in @panels { at == result or identical(panel, (old @panels)[at]) }
  }

  if @is_over() { fail Refusal.century_over }
  stop = @stop()
  underfoot = stop.place.panel else fail Refusal.on_ladder
  if @panels[underfoot].replaced_on.last() == stop.day { fail Refusal.just_replaced }
  if @sheets_left == 0 { fail Refusal.no_sheets }

  @panels[underfoot].replaced_on.push(stop.day)
  @sheets_left -= 1
  underfoot
}

pub fn Job.sheets_used(self) -> Int { @panels.sum(panel => panel.replaced_on.size) }

pub fn Job.panels_off_course(self) -> Size {
  claim (result == 0) == (@forecast() == @commission.design)

  @panels.count(panel => not panel.is_on_course())
}

// What the roof will show at the anniversary, if no more is done.
pub fn Job.forecast(self) -> List<Shade> { @panels.map(panel => panel.shade_on(anniversary)) }

// So a design that's refused is one that no way of playing could make.
pub proof fn whatever_can_be_made_can_be_asked_for(job: Job) {
  claim job.commission.with_design(job.forecast()) is not none
}
