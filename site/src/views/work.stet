// The figures and controls that are beside the roof while the century runs.
import icons { Icon }
import ../century
import ../game
import ../leaving
import ../rules/foreman
import ../rules/weather { days_a_year }
import ../words
import ./almanac_chart { AlmanacChart }
import ./comparison { Comparison }
import ./hint_switch { HintSwitch }

live next_tag_water = century.job.commission.stops[century.job.step..]
  .filter_map(stop => stop.place.panel)
  .first_where(panel => century.outlooks[panel] is :due | :waiting)
  .map(panel => century.job.panels[panel].water)

live sheets_short = foreman.sheets_short(century.job)

pub view Work() {
  <dl class="figures">
    <div><dt>"Year"</dt><dd>"{century.job.today() / days_a_year}"</dd></div>
    <div><dt>"Lap"</dt><dd>"{century.job.stop().lap} of {century.job.commission.laps()}"</dd></div>
    <div>
      <dt>"Sheets"</dt>
      <dd>"{century.job.sheets_left}"</dd>
      // A screen reader announces a change only in a status that was already there.
      <dd class="shortage">
        <span role="status">
          if @sheets_short > 0 { "{@sheets_short.with_noun("sheet", "sheets")} short" }
        </span>
      </dd>
    </div>
  </dl>
  <Controls/>
  <p class="remark" role="status">
    if century.awaits_first_press {
      <strong>{words.first_prompt}</strong>
    } else {
      "{century.remark}"
    }
  </p>
  <AlmanacChart
    waters={century.job.commission.roof.water}
    today={century.job.today()}
    current={@next_tag_water}
  />
  <Comparison job={century.job} caption="Year 100, as it stands"/>
  <HintSwitch/>
  <button on.click={if await leaving.may_leave() { game.start() }}>
    "Start over"
  </button>
}

view Controls() {
  live pause_label = if century.is_paused { "Resume" } else { "Pause" }

  <div class="controls">
    // A pointer acts as it goes down, since the roofer may have moved on by the time that it comes
    // up. `data-acts-on-press` tells double_press.stet to keep a stray second press from it.
    <button
      class="primary large"
      aria-label="Replace panel"
      data-acts-on-press
      on.pointerdown={if event.button == 0 { century.replace_panel() }}
      on.click={if event.click_count == 0 { century.replace_panel() }}
    >
      <Icon name={icons.hammer}/>"Replace panel"<kbd>"Space"</kbd>
    </button>
    <button aria-label={@pause_label} on.click={century.set_paused(not century.is_paused)}>
      <Icon name={if century.is_paused { icons.play } else { icons.pause }}/>
      {@pause_label}
      <kbd>"P"</kbd>
    </button>
    if century.is_paused {
      <button aria-label="Step" on.click={game.step()}>
        <Icon name={icons.footprints}/>"Step"<kbd>"→"</kbd>
      </button>
    } else {
      <HurryButton/>
    }
  </div>
}

view HurryButton() {
  <button
    class="held"
    aria-label="Hold to hurry"
    on.pointerdown={century.set_hurrying(true)}
    on.pointerup={century.set_hurrying(false)}
    on.pointerleave={century.set_hurrying(false)}
    on.pointercancel={century.set_hurrying(false)}
    on.keydown.enter={century.set_hurrying(true)}
    on.keyup={if event.key == "Enter" { century.set_hurrying(false) }}
    on.blur={century.set_hurrying(false)}
    on.contextmenu={event.prevent_default()}
  >
    "Hold to hurry"<kbd>"→"</kbd>
  </button>
}
