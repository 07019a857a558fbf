// The roofer's route. Each lap climbs the ladder and then winds down the roof, a row at a time, to
// end at the ladder's foot. The laps share the century evenly, to within a day.
import ./weather { WorkDay, anniversary }

part proofs/route

pub const ladder_column = -1

// A stop on the ladder has no panel.
pub data Place { column: Int, row: Int, panel: Int? }
pub data Stop { place: Place, lap: Int, day: WorkDay }

spec fn are_neighbors(from: Place, to: Place) -> Bool {
  (to.column - from.column).abs() + (to.row - from.row).abs() == 1
}

// Whether the place is on the ladder, or else on the very panel that it names.
spec fn is_on_roof(place: Place, columns: Int, rows: Int) -> Bool {
  0 <= place.row < rows and match place.panel {
    some(panel) => 0 <= place.column < columns and panel == place.row * columns + place.column
    none => place.column == ladder_column
  }
}

pub spec fn is_unbroken(stops: [Stop]) -> Bool {
  every step in 1..stops.size { are_neighbors(stops[step - 1].place, stops[step].place) }
}

pub spec fn no_lap_repeats_a_panel(stops: [Stop]) -> Bool {
  every later, stop in stops {
    every earlier in 0..later {
      stop.place.panel is none
        or stops[earlier].place.panel != stop.place.panel
        or stops[earlier].lap < stop.lap
    }
  }
}

pub fn plan(columns: Int, rows: Int, laps: Int) -> List<Stop> {
  require columns > 0 and rows > 0 and rows % 2 == 0
  claim result.size > 0
  claim every step in 1..result.size { result[step - 1].day < result[step].day }
  claim is_unbroken(result) and no_lap_repeats_a_panel(result)
  claim every stop in result { not weather.is_turning_day(stop.day) }
  claim result[result.size - 1].lap == laps
  claim every lap in 1..=laps {
    every panel in 0..rows * columns {
      any stop in result { stop.lap == lap and stop.place.panel == panel }
    }
  }

  claim every stop in result {
    1 <= stop.lap <= laps and is_on_roof(stop.place, columns, rows)
  }

  places = one_lap(columns, rows)
  count = places.size * laps
  if not 0 < count <= anniversary / 2 {
    panic("each stop needs a day of its own, and one to spare")
  }

  var stops = List<Stop>()
  for step in 0..count {
    day = day_of(step, count)
    stops.push(Stop { place: places[step % places.size], lap: step / places.size + 1, day })
  }

  prove every lap in 1..=laps {
    every at in 0..places.size {
      any stop in stops { stop.lap == lap and stop.place == places[at] }
    }
  } by {
    each_lap_has_each_place(stops, places, laps, lap, at)
  }

  stops
}

// A turning day is the first of its year, but its sheet ripens like those of the year before, so
// the almanac would be wrong about it. The roofer comes on the next day instead.
fn day_of(step: Int, count: Int) -> WorkDay {
  require 0 <= step < count
  claim not weather.is_turning_day(result)

  day = step * anniversary / count
  if weather.is_turning_day(day) { day + 1 } else { day }
}

spec fn is_walk(places: [Place]) -> Bool {
  places.size > 0 and every at in 1..places.size { are_neighbors(places[at - 1], places[at]) }
}

spec fn repeats_no_panel(places: [Place]) -> Bool {
  every later, place in places {
    every earlier in 0..later { place.panel is none or places[earlier].panel != place.panel }
  }
}

fn one_lap(columns: Int, rows: Int) -> List<Place> {
  require columns > 0 and rows > 0 and rows % 2 == 0
  claim is_walk(result) and are_neighbors(result[result.size - 1], result[0])
  claim every place in result { is_on_roof(place, columns, rows) }
  claim repeats_no_panel(result)
  claim every panel in 0..rows * columns {
    any place in result { place.panel == panel }
  }

  var places = List<Place>()
  for row in reverse 0..rows {
    invariant places.size == rows - row
    invariant every at, place in places {
      place.column == ladder_column and place.row == rows - 1 - at and place.panel is none
    }

    places.push(Place { column: ladder_column, row, panel: none })
  }

  for row in 0..rows {
    for along in 0..columns {
      invariant is_part_of_lap(places, columns, rows, row, along)

      column = if row % 2 == 0 { along } else { columns - 1 - along }
      places.push(Place { column, row, panel: row * columns + column })
    }
  }

  places
}
