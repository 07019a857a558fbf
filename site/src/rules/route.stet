// The roofer's route. Each lap climbs the ladder and then winds down the roof, a row at a time, to
// end at the ladder's foot. The laps share the century evenly.
import ./weather { WorkDay, anniversary }

pub const ladder_column = -1

// A stop on the ladder has no panel.
pub data Place { column: Int, row: Int, panel: Int? }
pub data Stop { place: Place, lap: Int, day: WorkDay }

pub fn plan(columns: Int, rows: Int, laps: Int) -> List<Stop> {
  require rows % 2 == 0
  claim result.size > 0
  claim every step in 1..result.size { result[step - 1].day < result[step].day }

  places = one_lap(columns, rows)
  count = places.size * laps
  if not 0 < count <= anniversary { panic("each stop needs a day of its own") }

  var stops = List<Stop>()
  for step in 0..count {
    day = step * anniversary / count
    stops.push(Stop { place: places[step % places.size], lap: step / places.size + 1, day })
  }

  stops
}

fn one_lap(columns: Int, rows: Int) -> List<Place> {
  var places = List<Place>()
  for row in reverse 0..rows {
    places.push(Place { column: ladder_column, row, panel: none })
  }

  for row in 0..rows {
    for along in 0..columns {
      column = if row % 2 == 0 { along } else { columns - 1 - along }
      places.push(Place { column, row, panel: row * columns + column })
    }
  }

  places
}
