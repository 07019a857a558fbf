import ../game
import ../letter
import ./option { Switch }

pub view ExtraLapSwitch() {
  <Switch
    is_on={letter.planning.has_extra_lap}
    label="An extra lap"
    note="More second chances, but no crown."
    note_id="extra-lap-terms"
    on.toggle={game.toggle_extra_lap()}
  />
}
