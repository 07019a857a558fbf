// The council's request, and what the player chooses beside its letter: baffles, or an extra lap.
import ./rules/catalog { Request }
import ./rules/planning { Planning }
import ./rules/roof { Turn }
import ./words

pub var planning = Planning(catalog.requests[0])

// The panel whose baffle the player is choosing.
pub var cursor = 0
pub var baffle_refusal = ""

pub live crossed_panels = @planning.out_of_reach()

// What a century would be played on, which is none while there's a cross.
pub live commission = @planning.commission()

pub fn open(take request: Request) {
  @planning = Planning(request)
  @cursor = @crossed_panels.first() else 0
}

pub fn clear_refusal() { @baffle_refusal = "" }

pub fn toggle_extra_lap() { @planning.set_extra_lap(not @planning.has_extra_lap) }

pub fn choose_panel(panel: Int) {
  @cursor = panel
  clear_refusal()
}

pub fn move_cursor(right: Int, down: Int) {
  choose_panel(@planning.roof.panel_beside(@cursor, right, down))
}

pub fn set_baffle(turn: Turn) {
  clear_refusal()
  @planning.set_baffle(@cursor, turn) catch refusal {
    @baffle_refusal = words.refused_baffle(refusal)
  }
}

pub fn remove_baffles() {
  clear_refusal()
  @planning.remove_baffles()
}

pub fn ask_foreman() {
  clear_refusal()
  @planning.ask_foreman()
}
