import ../rules/weather { Water, WorkDay }

fn looks_like(color: Color) -> Shade {
  if color.red > 220.0 { return :bright }
  if color.green > 150.0 { return :green }
  if color.green < 75.0 { return :brown }
  panic("the color is between shades")
}

test "at the anniversary, a panel plainly has its shade" (laid: WorkDay, water: Water) {
  panel = Panel { water, wanted: :green, replaced_on: [laid] }
  expect looks_like(color_on(panel, anniversary)) == panel.shade_on(anniversary)
}

test "so does one that turns on the day itself, or on the next" {
  (laid, shade) =
    each((64 * 365, Shade.brown), (64 * 365 + 1, Shade.bright), (28 * 365, Shade.green))
  panel = Panel { water: 1, wanted: :green, replaced_on: [laid] }
  expect looks_like(color_on(panel, anniversary)) == shade
}

test "the old roof looks green on the first day, and any roof does on the last" {
  panel = Panel { water: each(0..4), wanted: :green, replaced_on: [anniversary - 1] }
  expect looks_like(color_on(panel, each(0, weather.last_day))) == :green
}
