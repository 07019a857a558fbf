test "a lap goes up the ladder, along the top row and back along the next" {
  stops = plan(3, 2, 2)
  expect stops[..8].map(stop => stop.place.panel else -1) == [-1, -1, 0, 1, 2, 5, 4, 3]
  expect (stops[0].lap, stops[0].day) == (1, 0)
  expect (stops[8].lap, stops[8].day) == (2, 50 * 365)
}

test "the roofer never jumps, and stands on each panel once a lap" {
  (columns, rows, laps) = (each(1, 7, 13), each(2, 6, 8), each(1, 3, 5))
  stops = plan(columns, rows, laps)
  for step in 1..stops.size {
    (from, to) = (stops[step - 1], stops[step])
    expect (to.place.column - from.place.column).abs() + (to.place.row - from.place.row).abs() == 1
    expect from.day < to.day
  }

  for panel in 0..columns * rows {
    visits = stops.filter(stop => stop.place.panel == panel)
    expect visits.map(stop => stop.lap) == List.filled_by(laps, lap => lap + 1)
  }
}
