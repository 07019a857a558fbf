test "the acorn is read as it's drawn" {
  acorn = requests[0].commission
  expect (acorn.roof.columns, acorn.roof.rows, acorn.laps()) == (9, 8, 3)
  expect acorn.design.count(shade => shade == :brown) == 20
  expect acorn.design[37..41] == [:green, :bright, :bright, :bright]
  expect acorn.roof.water[..9] == [0, 0, 0, 0, 0, 1, 1, 1, 1]
}

test "each of the town's designs has all three colors" {
  design = requests[each(0..requests.size)].commission.design
  expect Shade.all.all(shade => design.has(shade))
}

test "no two requests share an id" {
  expect Set.of(requests.map(request => request.id)).size == requests.size
}

test "every stream stays on the roof, and moves at most a column in each row" {
  roof = requests[each(0..requests.size)].commission.roof
  for stream in roof.streams {
    for row in 1..roof.rows {
      (above, here) = (stream.panels[row - 1], stream.panels[row])
      expect here / roof.columns == row
      expect (here % roof.columns - above % roof.columns).abs() <= 1
    }
  }
}
