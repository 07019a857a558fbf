// The council's letter, which comes before each job.
import ../game
import ../rules/job { spare_sheets }
import ./hint_switch { HintSwitch }

pub view Briefing() {
  commission = game.request.commission

  <article class="letter">
    <small>"For the town's hundredth year"</small>
    <h2>{game.request.title}</h2>
    <p>{game.request.letter}</p>
    <p class="terms">
      "{commission.laps()} laps of the roof · {commission.sheets_needed()} sheets and {spare_sheets} spares"
    </p>
  </article>
  <button class="primary large" on.click={game.start()}>"Begin the century"</button>
  <HintSwitch/>
}
