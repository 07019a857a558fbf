import icons { Icon }
import ../saved

// This is a button and not a checkbox, so that Enter works it while Space is the hammer.
pub view HintSwitch() {
  <button
    class="hints"
    role="switch"
    aria-label="Foreman's hints"
    aria-checked={saved.shows_hints}
    on.click={saved.toggle_hints()}
  >
    <Icon name={if saved.shows_hints { icons.toggle_right } else { icons.toggle_left }}/>
    <span>
      "Foreman's hints"
      <small>
        if saved.shows_hints {
          "A tag in a gold star is due on this lap."
        } else {
          "Off. You're going by the almanac."
        }
      </small>
    </span>
  </button>
}
