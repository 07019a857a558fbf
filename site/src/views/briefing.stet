// The council's letter, which comes before each job.
import icons
import ../game
import ../letter
import ../rules/job { spare_sheets }
import ./almanac_chart { AlmanacChart }
import ./extra_lap_switch { ExtraLapSwitch }
import ./hint_switch { HintSwitch }
import ./option { OptionButton }
import ./planner { Planner }
import ./terms { Terms }

pub view Briefing() {
  request = letter.planning.request
  roof = letter.planning.roof

  <article class="letter">
    <small>"For the town's hundredth year"</small>
    <h2>{request.title}</h2>
    <p>{request.letter}</p>
    <Terms
      laps={letter.planning.laps()}
      sheets={request.commission.sheets_needed()}
      spares={spare_sheets}
      roof={roof}
    />
  </article>
  if roof.takes_baffles() { <Planner/> }
  <button class="primary large" disabled={letter.crossed_panels.size > 0} on.click={game.start()}>
    "Begin the century"
  </button>
  if letter.planning.offers_extra_lap() { <ExtraLapSwitch/> }
  if roof.takes_baffles() {
    <OptionButton
      icon={icons.hard_hat}
      label="Ask the foreman"
      note="He lays baffles that work. It counts as a hint."
      on.click={letter.ask_foreman()}
    />
  }
  <ol class="primer">
    if roof.takes_baffles() {
      <li>
        "Press a cross to see what water it needs. Then press a panel higher up, and give it a baffle, which moves its stream one column in the row below."
      </li>
    }
    <li>
      "New copper is "
      <b class="bright">"bright"</b>
      ". It weathers to "
      <b class="brown">"brown"</b>
      " and then "
      <b class="green">"green"</b>
      ", faster where more water runs."
    </li>
    <li>
      "The roofer walks by himself. Press Space, or the roof, to replace the panel underfoot."
    </li>
    <li>"Pick the lap for each tagged panel, so that it has its tag's color in year 100."</li>
  </ol>
  <AlmanacChart waters={roof.water}/>
  <HintSwitch/>
}
