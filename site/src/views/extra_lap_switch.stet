import icons { Icon }
import ../game
import ../letter

pub view ExtraLapSwitch() {
  live is_on = letter.planning.has_extra_lap

  <button
    class="hints"
    role="switch"
    aria-label="An extra lap"
    aria-describedby="extra-lap-terms"
    aria-checked={@is_on}
    on.click={game.toggle_extra_lap()}
  >
    <Icon name={if @is_on { icons.toggle_right } else { icons.toggle_left }}/>
    <span>
      "An extra lap"
      <small id="extra-lap-terms">"More second chances, but no crown."</small>
    </span>
  </button>
}
