// The side panel's wide buttons, which have an icon, a label and a note.
import icons { Icon }

// A note that has an id is also read out, as the button's description.
pub view OptionButton(
  icon: icons.Drawing,
  label: Str,
  note: Str,
  note_id: Literal? = none,
  ...button,
) {
  <button class="option" aria-label={label} aria-describedby={note_id} ...>
    <Icon name={icon}/>
    <span>{label}<small id={note_id}>{note}</small></span>
  </button>
}

// This is a button and not a checkbox, so that Enter works it while Space is the hammer.
pub view Switch(is_on: Bool, label: Str, note: Str, note_id: Literal? = none, on.toggle) {
  <OptionButton
    icon={if is_on { icons.toggle_right } else { icons.toggle_left }}
    label={label}
    note={note}
    note_id={note_id}
    role="switch"
    aria-checked={is_on}
    on.click={on.toggle()}
  />
}
