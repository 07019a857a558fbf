// What the page says about the rules' values.
import ./rules/foreman { Outlook }
import ./rules/job { Refusal }
import ./rules/link
import ./rules/panel { Panel }
import ./rules/roof { Roof }
import ./rules/verdict { Verdict }
import ./rules/weather { Shade, Water, anniversary }

pub const first_advice = "Replace each tagged panel so that it has its tag's color in year 100."

pub const first_prompt = "This panel is due. Press Space, or the roof, to replace it."

pub table exposure(water: Water) -> Str {
  0    => "Sheltered"
  1    => "Open"
  2    => "Gutter"
  else => "Torrent"
}

pub table refusal(reason: Refusal) -> Str {
  :century_over  => "The century is over."
  :on_ladder     => "There's no panel on the ladder."
  :just_replaced => "That one is brand new."
  :no_sheets     => "You're out of copper."
}

pub table refused_link(reason: link.Refusal) -> Str {
  :unmakeable  => "That link doesn't hold a design that the roofer can make."
  :plain_green => "That link holds a plain green roof, so there's nothing to make."
}

pub table refused_baffle(reason: roof.Refusal) -> Str {
  :bottom_row     => "A baffle can't sit in the bottom row."
  :off_roof       => "That baffle would point off the roof."
  :over_allowance => "There are no baffles left."
  :three_streams  => "Three streams would share a panel."
}

pub const paint_out_of_reach = "That would put a painted panel out of reach."

pub fn refused_paint(shade: Shade) -> Text {
  "The roofer never passes that panel at a time that would leave it {shade.name}."
}

pub fn place(steered: Roof, panel: Int) -> Text {
  (row, column) = (panel / steered.columns + 1, panel % steered.columns + 1)
  turn = steered.baffles[panel]
  baffle = if turn == :straight { "no baffle" } else { "baffle points {turn.name}" }
  "Row {row}, column {column}: {exposure(steered.water[panel])}, {baffle}"
}

pub fn needs(waters: [Water]) -> Text {
  "Needs {waters.map(water => Text(exposure(water))).join(" or ")}"
}

pub fn replacement(panel: Panel, outlook: Outlook, was_needed: Bool) -> Text {
  shade = panel.shade_on(anniversary).name
  match outlook {
    :on_course if not was_needed => "A sheet wasted: that would have been {shade} anyway."
    :on_course => "Well timed. That will be {shade} in year 100."
    :due | :waiting => "Too soon: that will be {shade}, not {panel.wanted.name}. Come back to it."
    :lost => "Oh dear. That will be {shade}, not {panel.wanted.name}."
  }
}

pub table review(earned: Verdict, had_extra_lap: Bool) -> Str {
  :muddled  | _     => "The mayor squinted for some time, and declared it modern art."
  :fair     | _     => "Most people could tell what it was, once they had been told."
  :fine     | _     => "The square cheered. Only you and the pigeons will notice the odd panel."
  :perfect  | true  => "Every panel ripened on cue. Do it without hints or the extra lap to earn the master's crown."
  :perfect  | false => "Every panel ripened on cue. Do it without hints to earn the master's crown."
  :masterly | _     => "Every panel ripened on cue, with nothing to go by but the almanac and the rain."
}
