// Asks before a century's work is thrown away.
import router
import widgets/dialog
import ./century
import ./game

const question = "Abandon this century?"

live has_work_to_lose = game.phase == :working and century.job.sheets_used() > 0

pub fn may_leave() -> Bool {
  if not @has_work_to_lose { return true }
  century.set_paused(true)
  await dialog.confirm(
    question,
    detail: "The sheets that you've laid will be lost.",
    accept: "Abandon",
    decline: "Keep working",
  )
}

// A century isn't saved, so the browser asks too, before the page is reloaded or left.
task guard_work {
  run while @has_work_to_lose

  await router.ask_before_leaving(question)
}
