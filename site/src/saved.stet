// What the browser keeps between visits.
import storage

live hints = storage.slot("copper.hints", true)

pub live shows_hints = @hints.value

pub fn toggle_hints() { @hints.set(not @shows_hints) }
