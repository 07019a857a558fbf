// The state of play. Every change to the roof goes through a Job, which keeps the rules.
import ./rules/catalog
import ./rules/foreman
import ./rules/job { Job }
import ./rules/stride { Stride, wanted_speed }
import ./words

pub type Phase = briefing | working | unveiled

pub var request = catalog.requests[0]
pub var phase = Phase.briefing
pub var job = Job(catalog.requests[0].commission)
pub var stride = Stride {}

// What the latest press did.
pub var remark = ""

pub live outlooks = foreman.outlooks(@job)

pub fn start() {
  @job = Job(@request.commission)
  @stride = Stride {}
  @remark = ""
  @phase = :working
}

pub fn pass_time(seconds: F64) {
  if @phase != :working { return }
  speed = wanted_speed(@job, @outlooks, @request.pace, false)
  for _ in 0..@stride.advance(seconds, speed) { walk_on() }
}

fn walk_on() {
  if @job.is_over() { return }
  @job.walk_on()
  if @job.is_over() { @phase = :unveiled }
}

pub fn replace_panel() {
  if @phase != :working { return }
  panel = @job.replace() catch refusal {
    @remark = words.refusal(refusal)
    return
  }

  @remark = words.replacement(@job.panels[panel], @outlooks[panel])
}
