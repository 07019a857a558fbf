// The controls for steering the water, which are beside a letter that allows baffles.
import ../letter
import ../words
import ./baffle_controls { BaffleControls }

pub view Planner() {
  live crosses = letter.crossed_panels.size

  <div class="planner">
    <p class="reach" class.blocked={@crosses > 0} role="status">
      "{@crosses.with_noun("panel", "panels")} out of reach"
    </p>
    <BaffleControls
      roof={letter.planning.roof}
      cursor={letter.cursor}
      refusal={letter.baffle_refusal}
      on.set={letter.set_baffle(value)}
      on.remove_all={letter.remove_baffles()}
    >
      if letter.crossed_panels.has(letter.cursor) {
        <strong>{words.needs(letter.planning.waters_that_would_do(letter.cursor))}</strong>
      } else {
        <span>
          "Can be {letter.planning.request.commission.design[letter.cursor].name} in year 100"
        </span>
      }
    </BaffleControls>
  </div>
}
