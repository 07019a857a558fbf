import ../rules/roof { Roof }

// The line at the foot of a letter that says what a design takes.
pub view Terms(laps: Int, sheets: Int, roof: Roof, spares: Int? = none) {
  and_spares = if spares is some(count) { " and {count} spares" } else { "" }

  <p class="terms">
    "{laps} laps of the roof · {sheets.with_noun("sheet", "sheets")}{and_spares}"
    if roof.takes_baffles() { <span>"An allowance of {roof.allowance} baffles"</span> }
  </p>
}
