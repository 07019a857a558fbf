import ./commission { suits }
import ./helpers { each_request, each_request_with_baffles, request_for }
import ./weather { Water }

test "the acorn is read as it's drawn" {
  acorn = request_for("acorn").commission
  expect (acorn.roof.columns, acorn.roof.rows, acorn.laps()) == (9, 8, 3)
  expect acorn.design.count(shade => shade == :brown) == 20
  expect acorn.design[37..41] == [:green, :bright, :bright, :bright]
  expect acorn.roof.water[..9] == [0, 0, 0, 0, 0, 1, 1, 1, 1]
}

test "each of the town's designs has all three colors" {
  design = each_request().commission.design
  expect Shade.all.all(shade => design.has(shade))
}

test "no two requests share an id" {
  expect Set.of(requests.map(request => request.id)).size == requests.size
}

test "every stream stays on the roof, and moves at most a column in each row" {
  roof = each_request().commission.roof
  for stream in roof.streams {
    for row in 1..roof.rows {
      (above, here) = (stream.panels[row - 1], stream.panels[row])
      expect here / roof.columns == row
      expect (here % roof.columns - above % roof.columns).abs() <= 1
    }
  }
}

test "three requests with baffles follow the butterfly, each with two laps and no turns of its own" {
  expect requests.map(request => request.commission.roof.allowance) == [0, 0, 0, 0, 0, 0, 3, 5, 8]
  expect after("butterfly")?.id == "pail" and after("owl") is none
  commission = each_request_with_baffles().commission
  expect commission.laps() == 2 and commission.roof.turns.all(turn => turn == :straight)
}

// The fewest baffles that bring the design within reach, and how many layouts have that few. It
// tries every way for the streams to leave each row, and keeps the cheapest ways into the next.
fn fewest_baffles(commission: Commission) -> (Int, Int) {
  columns = commission.roof.columns
  var ways = Map<List<Int>, (Int, Int)>()
  ways[commission.roof.spouts] = (0, 1)
  for row in 0..commission.roof.rows {
    var below = Map<List<Int>, (Int, Int)>()
    for streams, (used, layouts) in ways {
      if not row_is_in_reach(commission, row, streams) { continue }
      wet = List.filled_by(columns, column => column).filter(column => streams.has(column))
      for choice in 0..3.pow(wet.size) {
        var shifts = List.filled(columns, 0)
        for at, column in wet { shifts[column] = choice / 3.pow(at) % 3 - 1 }
        moved = streams.map(column => column + shifts[column])
        cost = used + shifts.count(shift => shift != 0)
        if cost > commission.roof.allowance { continue }
        edit best = below.get_or_insert(moved, (cost, 0))
        if cost < best.0 { best = (cost, 0) }
        if cost == best.0 { best.1 += layouts }
      }
    }

    ways = below
  }

  fewest = ways.values().map(way => way.0).min() else panic("no layout works")
  (fewest, ways.values().filter(way => way.0 == fewest).sum(way => way.1))
}

fn row_is_in_reach(commission: Commission, row: Int, streams: [Int]) -> Bool {
  columns = commission.roof.columns
  if streams.any(column => not 0 <= column < columns) { return false }
  for column in 0..columns {
    panel = row * columns + column
    water = Water.of(1 + streams.count(stream => stream == column)) else return false
    shade = commission.design[panel]
    can_be_made = shade == :green or commission.stops.any(stop => suits(stop, panel, water, shade))
    if not can_be_made { return false }
  }

  true
}

test "the pail needs two baffles, the umbrella has just one layout of five, and the owl needs eight" {
  set_time_limit(120s)
  expect ["pail", "umbrella", "owl"].map(id => fewest_baffles(request_for(id).commission))
    == [(2, 4), (5, 1), (8, 4)]
}
