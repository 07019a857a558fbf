import ../saved
import ./option { Switch }

pub view HintSwitch() {
  <Switch
    is_on={saved.shows_hints}
    label="Foreman's hints"
    note={
      if saved.shows_hints {
        "A tag in a gold star is due on this lap."
      } else {
        "Off. You're going by the almanac."
      }
    }
    on.toggle={saved.toggle_hints()}
  />
}
