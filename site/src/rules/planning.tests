import ./commission { suits }
import ./foreman
import ./helpers {
  each_request, each_request_with_baffles, each_request_without_baffles, request_for,
}
import ./link
import ./weather { Shade }

fn umbrella() -> Planning { Planning(request_for("umbrella")) }

// Rows and columns are counted from 1.
fn at(row: Int, column: Int) -> Int { (row - 1) * 11 + column - 1 }

fn crosses(planning: Planning) -> List<(Int, Int)> {
  planning.out_of_reach().map(panel => (panel / 11 + 1, panel % 11 + 1))
}

test "the umbrella's crosses follow its baffles, until five of them leave none" {
  var planning = umbrella()
  expect crosses(planning) == [(3, 9), (4, 4), (4, 5), (4, 7), (4, 8), (4, 9), (8, 5)]
  expect planning.waters_that_would_do(at(4, 4)) == [2, 3]
  expect planning.waters_that_would_do(at(3, 9)) == [1]
  planning.set_baffle(at(3, 5), :left)
  expect crosses(planning).size == 7 and crosses(planning).has((5, 4))
  expect planning.waters_that_would_do(at(5, 4)) == [1, 3]
  planning.set_baffle(at(4, 4), :left)
  expect crosses(planning).size == 4
  planning.set_baffle(at(1, 9), :left)
  planning.set_baffle(at(2, 8), :left)
  expect crosses(planning) == [(4, 7), (4, 8), (5, 7)] and planning.commission() is none
  planning.set_baffle(at(3, 7), :right)
  expect crosses(planning) == [] and planning.roof.baffles_left() == 0
  expect planning.commission() == request_for("umbrella").commission and not planning.had_help
  expect planning.set_baffle(at(1, 1), :right) fails :over_allowance
  planning.set_baffle(at(4, 4), :right)
  expect planning.commission() is none
}

test "removing a baffle can be refused, but removing them all can't" {
  var planning = umbrella()
  expect planning.set_baffle(at(2, 1), :left) fails :off_roof
  expect planning.set_baffle(at(8, 5), :right) fails :bottom_row
  planning.set_baffle(at(1, 9), :right)
  planning.set_baffle(at(2, 9), :left)
  planning.set_baffle(at(3, 8), :left)
  planning.set_baffle(at(1, 5), :right)
  planning.set_baffle(at(2, 6), :right)
  expect planning.set_baffle(at(1, 9), :straight) fails :three_streams
  expect planning.roof.baffles_left() == 0
  planning.remove_baffles()
  expect planning == umbrella()
}

test "just the last three requests begin out of reach, and can be put right a baffle at a time" {
  request = each_request()
  var planning = Planning(request)
  expect (planning.commission() is none) == (request.id is "pail" | "umbrella" | "owl")
  for panel, turn in request.commission.roof.baffles {
    if turn != :straight { planning.set_baffle(panel, turn) }
  }

  expect planning.commission() == request.commission
}

test "the foreman replaces the player's baffles, and his help outlasts his own" {
  var planning = umbrella()
  planning.set_baffle(at(1, 1), :right)
  planning.ask_foreman()
  expect planning.commission() == request_for("umbrella").commission
  planning.remove_baffles()
  expect planning.had_help and planning.roof == umbrella().roof
}

test "a layout that isn't the foreman's is played on its own water" {
  var planning = Planning(request_for("pail"))
  planning.set_baffle(3, :left)
  planning.set_baffle(5, :right)
  planning.set_baffle(38, :left)
  commission = planning.commission() else panic("it was refused")
  expect commission.roof == planning.roof
  expect foreman.carry_out(commission).forecast() == request_for("pail").commission.design
}

test "under any layout, a cross names a water that would do, and not the one that it has" (
  changes: List<(u8, Turn)>,
) {
  var planning = Planning(each_request_with_baffles())
  for (place, turn) in changes {
    planning.set_baffle(place % planning.roof.panel_count(), turn) catch _ { continue }
  }

  for panel in planning.out_of_reach() {
    waters = planning.waters_that_would_do(panel)
    expect waters.size > 0 and not waters.has(planning.roof.water[panel])
  }
}

fn with_extra_lap(request: Request) -> Commission {
  var planning = Planning(request)
  planning.set_extra_lap(true)
  planning.commission() else panic("it was refused")
}

test "the first six requests offer an extra lap, which changes only the route and can be undone" {
  expect catalog.requests.map(request => Planning(request).offers_extra_lap())
    == [true, true, true, true, true, true, false, false, false]
  (id, laps) =
    each(("acorn", 4), ("heart", 5), ("herring", 5), ("ship", 5), ("fox", 6), ("butterfly", 6))
  request = request_for(id)
  usual = request.commission
  var planning = Planning(request)
  planning.set_extra_lap(true)
  planning.set_extra_lap(true)
  longer = planning.commission() else panic("it was refused")
  expect longer.laps() == laps and longer.roof == usual.roof
  first_lap = usual.stops.filter(stop => stop.lap == 1).map(stop => stop.place)
  expect longer.stops.map(stop => stop.place) == usual.stops.map(stop => stop.place) + first_lap

  job = foreman.carry_out(longer)
  expect job.forecast() == usual.design and job.sheets_left == 5
  planning.set_extra_lap(false)
  expect planning == Planning(request) and planning.commission() == usual
}

fn chances(commission: Commission) -> List<Int> {
  List.filled_by(commission.design.size, panel => {
    (water, shade) = (commission.roof.water[panel], commission.design[panel])
    commission.stops.count(stop => shade != :green and suits(stop, panel, water, shade))
  })
}

test "33 of the acorn's panels have just one chance, and with the extra lap 25 have a second" {
  acorn = request_for("acorn")
  expect chances(acorn.commission).count(count => count == 1) == 33
  expect chances(with_extra_lap(acorn)).count(count => count > 1) == 25
}

test "a citizen's design stays in reach with the extra lap, whatever shade each panel has" {
  base = each_request_without_baffles()
  shade = each(Shade.bright, Shade.brown)
  var drawn = base.commission.blank_on(base.commission.roof)
  for panel in 0..drawn.design.size { _ = drawn.paint(panel, shade) }
  expect drawn.sheets_needed() > 0
  linked = link.decode(link.encode(base.id, drawn))
  expect foreman.carry_out(with_extra_lap(linked)).forecast() == drawn.design
}
