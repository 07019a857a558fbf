// What the proofs about the route need, beyond its claims.
part of route

proof fn each_lap_has_each_place(stops: [Stop], places: [Place], laps: Int, lap: Int, at: Int) {
  require 1 <= lap <= laps and 0 <= at < places.size and stops.size == places.size * laps
  require every step, stop in stops {
    stop.place == places[step % places.size] and stop.lap == step / places.size + 1
  }

  claim any stop in stops { stop.lap == lap and stop.place == places[at] }

  step = (lap - 1) * places.size + at
  prove step % places.size == at and step / places.size == lap - 1
}

// Whether the roofer has crossed the panel, once he's this far along this row.
spec fn is_behind(panel: Int, columns: Int, row: Int, along: Int) -> Bool {
  first = row * columns + (if row % 2 == 0 { 0 } else { columns - along })
  0 <= panel < row * columns or first <= panel < first + along
}

// What a lap holds so far, when the roofer is about to step this far along this row.
spec fn is_part_of_lap(places: [Place], columns: Int, rows: Int, row: Int, along: Int) -> Bool {
  next_column = if row % 2 == 0 { along } else { columns - 1 - along }
  latest = places.last() else return false
  is_walk(places)
    and repeats_no_panel(places)
    and places[0].column == ladder_column
    and places[0].row == rows - 1
    and (if along == 0 and row > 0 {
      latest.row == row - 1 and latest.column == next_column
    } else {
      latest.row == row and latest.column == next_column + (if row % 2 == 0 { -1 } else { 1 })
    })
    and (every place in places {
      if place.panel is some(panel) { is_behind(panel, columns, row, along) }
    })
    and (every panel in 0..rows * columns {
      if is_behind(panel, columns, row, along) {
        any place in places { place.panel == panel }
      }
    })
}
