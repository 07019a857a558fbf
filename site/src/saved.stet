// What the browser keeps between visits.
import json { Json }
import storage
import ./rules/verdict { Verdict }

// Each design is kept as its link's code, under the id of its roof.
data Drafts { codes: Map<Text, Text> = Map() }
Drafts is Json

live hints = storage.slot("copper.hints", true)
live sound = storage.slot("copper.sound", true)
live verdicts = storage.slot("copper.verdicts", Map<Text, Verdict>())
live drafts = storage.slot("copper.drafts", Drafts {})

pub live shows_hints = @hints.value
pub live plays_sound = @sound.value
pub live best_verdicts = @verdicts.value
pub live draft_codes = @drafts.value.codes

pub fn toggle_hints() { @hints.set(not @shows_hints) }

pub fn toggle_sound() { @sound.set(not @plays_sound) }

pub fn keep_if_best(id: Str, latest: Verdict) {
  @verdicts.change(best => {
    if Int(latest) >= Int(best.get(id) else :muddled) { best[id] = latest }
  })
}

pub fn keep_draft(roof_id: Str, code: Str) { @drafts.change(it => it.codes[roof_id] = code) }
