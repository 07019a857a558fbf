import ../rules/weather { Water, WorkDay }

fn looks_like(color: Color) -> Shade {
  if color.red > 220.0 { return :bright }
  if color.green > 150.0 { return :green }
  if color.green < 75.0 { return :brown }
  panic("the color is between shades")
}

test "at the anniversary, a panel plainly has its shade" (laid: WorkDay, water: Water) {
  panel = Panel { water, wanted: :green, replaced_on: [laid] }
  expect looks_like(color_on(panel, anniversary)) == panel.shade_on(anniversary)
}

test "a panel that turns on the anniversary itself, or on the next day, plainly has its shade" {
  (laid, shade) =
    each((64 * 365, Shade.brown), (64 * 365 + 1, Shade.bright), (28 * 365, Shade.green))
  panel = Panel { water: 1, wanted: :green, replaced_on: [laid] }
  expect looks_like(color_on(panel, anniversary)) == shade
}

test "the old roof looks green on the first day, and any roof does on the last" {
  panel = Panel { water: each(0..4), wanted: :green, replaced_on: [anniversary - 1] }
  expect looks_like(color_on(panel, each(0, weather.last_day))) == :green
}

// Sheets that are laid in years 26 and 62 have to hurry a turn, if they're in the open.
test "from day to day the color never jumps: it darkens to the end of brown, and then greens" {
  laid = each(0, 26, 62, 99) * 365
  panel = Panel { water: each(0..4), wanted: :green, replaced_on: [laid] }
  for day in laid..weather.last_day {
    (before, after) = (color_on(panel, day), color_on(panel, day + 1))
    changes = [after.red - before.red, after.green - before.green, after.blue - before.blue]
    expect changes.all(change => change.abs() < 0.2)
    if panel.shade_on(day) == :green {
      expect after.green >= before.green and after.red < 110.0
    } else {
      expect changes.all(change => change <= 0.0)
    }
  }
}
