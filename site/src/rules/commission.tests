// Its four panels are visited in years 16.7, 25, 33.3 and 41.7, and again 50 years later. The right
// column is under a spout, where brown takes a sheet that's laid after year 52, and by year 76.
fn small() -> Commission { Commission(Roof("-v\n..\n.."), 2) }

test "a shade is allowed only if the roofer passes at a time that gives it" {
  commission = small()
  expect [0, 1, 2, 3].map(panel => commission.allows(panel, :brown)) == [false, true, true, false]
  expect [0, 1, 2, 3].map(panel => commission.allows(panel, :bright)) == [true, false, true, true]
  expect [0, 1, 2, 3].all(panel => commission.allows(panel, :green))
}

test "a design is taken whole, or not at all" {
  design: List<Shade> = [:bright, :brown, :green, :bright]
  taken = small().with_design(design) else panic("it was refused")
  expect taken.design == design and taken.sheets_needed() == 3
  expect small().with_design([:bright, :brown, :green, :brown]) is none
  expect small().with_design([:bright]) is none
}
