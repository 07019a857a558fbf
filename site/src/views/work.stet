// The figures and controls that are beside the roof while the century runs.
import icons { Icon }
import ../game
import ../rules/foreman
import ../rules/weather { days_a_year }
import ../words
import ./almanac_chart { AlmanacChart }
import ./comparison { Comparison }
import ./hint_switch { HintSwitch }

live next_tag_water = game.job.commission.stops[game.job.step..]
  .filter_map(stop => stop.place.panel)
  .first_where(panel => game.outlooks[panel] is :due | :waiting)
  .map(panel => game.job.panels[panel].water)

live sheets_short = foreman.sheets_short(game.job)

pub view Work() {
  <dl class="figures">
    <div><dt>"Year"</dt><dd>"{game.job.today() / days_a_year}"</dd></div>
    <div><dt>"Lap"</dt><dd>"{game.job.stop().lap} of {game.job.commission.laps()}"</dd></div>
    <div>
      <dt>"Sheets"</dt>
      <dd>"{game.job.sheets_left}"</dd>
      // A screen reader announces a change only in a status that was already there.
      <dd class="shortage">
        <span role="status">
          if @sheets_short > 0 { "{@sheets_short.with_noun("sheet", "sheets")} short" }
        </span>
      </dd>
    </div>
  </dl>
  <Controls/>
  <p class="remark" role="status">
    if game.awaits_first_press { <strong>{words.first_prompt}</strong> } else { "{game.remark}" }
  </p>
  <AlmanacChart
    waters={game.job.commission.roof.water}
    today={game.job.today()}
    current={@next_tag_water}
  />
  <Comparison job={game.job} caption="Year 100, as it stands"/>
  <HintSwitch/>
  <button on.click={if await game.may_leave() { game.start() }}>
    "Start over"
  </button>
}

view Controls() {
  live pause_label = if game.is_paused { "Resume" } else { "Pause" }

  <div class="controls">
    // A pointer acts as it goes down, since the roofer may have moved on by the time that it comes
    // up.
    <button
      id="hammer"
      class="primary large"
      aria-label="Replace panel"
      on.pointerdown={if event.button == 0 { game.replace_panel() }}
      on.click={if event.click_count == 0 { game.replace_panel() }}
    >
      <Icon name={icons.hammer}/>"Replace panel"<kbd>"Space"</kbd>
    </button>
    <button aria-label={@pause_label} on.click={game.set_paused(not game.is_paused)}>
      <Icon name={if game.is_paused { icons.play } else { icons.pause }}/>
      {@pause_label}
      <kbd>"P"</kbd>
    </button>
    if game.is_paused {
      <button aria-label="Step" on.click={game.step()}>
        <Icon name={icons.footprints}/>"Step"<kbd>"→"</kbd>
      </button>
    } else {
      <HurryButton/>
    }
  </div>
}

view HurryButton() {
  <button
    class="held"
    aria-label="Hold to hurry"
    on.pointerdown={game.set_hurrying(true)}
    on.pointerup={game.set_hurrying(false)}
    on.pointerleave={game.set_hurrying(false)}
    on.pointercancel={game.set_hurrying(false)}
    on.keydown.enter={game.set_hurrying(true)}
    on.keyup={if event.key == "Enter" { game.set_hurrying(false) }}
    on.blur={game.set_hurrying(false)}
    on.contextmenu={event.prevent_default()}
  >
    "Hold to hurry"<kbd>"→"</kbd>
  </button>
}
