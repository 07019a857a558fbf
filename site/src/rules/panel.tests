test "a panel that's never replaced is always green" (day: Day, water: Water) {
  expect Panel { water, wanted: :green }.shade_on(day) == :green
}

test "a panel starts again at each replacement, and remembers how it looked before" {
  panel = Panel { water: 1, wanted: :bright, replaced_on: [10 * 365, 70 * 365] }
  shades = [9, 10, 46, 69, 70, 100, 106, 142].map(year => panel.shade_on(year * 365))
  expect shades == [:green, :bright, :brown, :brown, :bright, :bright, :brown, :green]
  expect panel.is_on_course()
  expect not Panel { ..panel, wanted: :brown }.is_on_course()
}
