// The roofer's route. Each lap climbs the ladder and then winds down the roof, a row at a time, to
// end at the ladder's foot. The laps share the century evenly.
import ./weather { WorkDay, anniversary }

pub const ladder_column = -1

// A stop on the ladder has no panel.
pub data Place { column: Int, row: Int, panel: Int? }
pub data Stop { place: Place, lap: Int, day: WorkDay }

pub fn plan(columns: Int, rows: Int, laps: Int) -> List<Stop> {
  require rows % 2 == 0

  places = one_lap(columns, rows)
  count = places.size * laps
  List.filled_by(count, step => Stop {
    place: places[step % places.size],
    lap: step / places.size + 1,
    day: step * anniversary / count,
  })
}

fn one_lap(columns: Int, rows: Int) -> List<Place> {
  var places = List<Place>()
  for row in reverse 0..rows {
    places.push(Place { column: ladder_column, row, panel: none })
  }

  for row in 0..rows {
    for along in 0..columns {
      column = if row % 2 == 0 { along } else { columns - 1 - along }
      places.push(Place { column, row, panel: row * columns + column })
    }
  }

  places
}
