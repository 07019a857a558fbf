// The controls for steering the water, which are beside a letter that allows baffles.
import ../game
import ../words
import ./baffle_controls { BaffleControls }

pub view Planner() {
  live crosses = game.crossed_panels.size

  <div class="planner">
    <p class="reach" class.blocked={@crosses > 0} role="status">
      "{@crosses.with_noun("panel", "panels")} out of reach"
    </p>
    <BaffleControls
      roof={game.planning.roof}
      cursor={game.cursor}
      refusal={game.remark}
      on.set={game.set_baffle(value)}
      on.remove_all={game.remove_baffles()}
    >
      if game.crossed_panels.has(game.cursor) {
        <strong>{words.needs(game.planning.waters_that_would_do(game.cursor))}</strong>
      } else {
        <span>
          "Can be {game.planning.request.commission.design[game.cursor].name} in year 100"
        </span>
      }
    </BaffleControls>
  </div>
}
