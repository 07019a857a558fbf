test "a lap goes up the ladder, along the top row and back along the next" {
  stops = plan(3, 2, 2)
  expect stops[..8].map(stop => stop.place.panel else -1) == [-1, -1, 0, 1, 2, 5, 4, 3]
  expect (stops[0].lap, stops[0].day) == (1, 0)
  expect (stops[8].lap, stops[8].day) == (2, 50 * 365)
}

test "the roofer never jumps, and stands on each panel once a lap" {
  (columns, rows, laps) = (each(1, 7, 13), each(2, 6, 8), each(1, 3, 5))
  stops = plan(columns, rows, laps)
  for step in 1..stops.size {
    (from, to) = (stops[step - 1], stops[step])
    expect (to.place.column - from.place.column).abs() + (to.place.row - from.place.row).abs() == 1
    expect from.day < to.day
  }

  for panel in 0..columns * rows {
    visits = stops.filter(stop => stop.place.panel == panel)
    expect visits.map(stop => stop.lap) == List.filled_by(laps, lap => lap + 1)
  }
}

// This is the heart's roof with an extra lap, where each stop has a third of a year.
test "a stop comes a day late if it would fall just as the almanac changes color" {
  stops = plan(9, 6, 5)
  moved = List.filled_by(300, step => step).filter(step => stops[step].day != step * 365 / 3)
  expect moved == [84, 156, 192, 228, 246]
  expect moved.map(step => Int(stops[step].day)) == [28, 52, 64, 76, 82].map(year => year * 365 + 1)
  expect weather.ripens_to(stops[84].day, 1) == :brown
  expect weather.ripens_to(stops[156].day, 2) == :brown
}
