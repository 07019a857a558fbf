// What the browser keeps between visits.
import storage
import ./rules/verdict { Verdict }

live hints = storage.slot("copper.hints", true)
live verdicts = storage.slot("copper.verdicts", Map<Text, Verdict>())

pub live shows_hints = @hints.value
pub live best_verdicts = @verdicts.value

pub fn toggle_hints() { @hints.set(not @shows_hints) }

pub fn keep_if_best(id: Str, latest: Verdict) {
  @verdicts.change(best => {
    if Int(latest) >= Int(best.get(id) else :muddled) { best[id] = latest }
  })
}
