import icons { Icon }
import ../playback
import ../rules/weather { days_a_year, last_day }

pub view LapseBar() {
  live year = playback.lapse.day / days_a_year

  <div class="lapse">
    <button
      class="icon"
      aria-label={
        if playback.lapse.is_playing { "Pause the time lapse" } else { "Play the time lapse" }
      }
      on.click={playback.toggle()}
    >
      <Icon name={if playback.lapse.is_playing { icons.pause } else { icons.play }}/>
    </button>
    <span class="year">"Year {@year}"</span>
    <input
      type="range"
      aria-label="Year of the time lapse"
      min="0"
      max={last_day / days_a_year}
      value={@year}
      on.input={playback.show_year(value)}
    />
    <button on.click={playback.show_year(100)}>"Anniversary"</button>
  </div>
}
