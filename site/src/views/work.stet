// The figures and controls that are beside the roof while the century runs.
import icons { Icon }
import ../game
import ../rules/weather { days_a_year }

pub view Work() {
  <dl class="figures">
    <div><dt>"Year"</dt><dd>"{game.job.today() / days_a_year}"</dd></div>
    <div><dt>"Lap"</dt><dd>"{game.job.stop().lap} of {game.job.commission.laps()}"</dd></div>
    <div><dt>"Sheets"</dt><dd>"{game.job.sheets_left}"</dd></div>
  </dl>
  <Controls/>
  <p class="remark" role="status">{game.remark}</p>
}

view Controls() {
  <div class="controls">
    // A pointer acts as it goes down, since the roofer may have moved on by the time that it comes
    // up.
    <button
      class="primary large"
      aria-label="Replace panel"
      on.pointerdown={if event.button == 0 { game.replace_panel() }}
      on.click={if event.click_count == 0 { game.replace_panel() }}
    >
      <Icon name={icons.hammer}/>"Replace panel"
    </button>
  </div>
}
