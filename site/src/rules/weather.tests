test "copper turns brown, and then green, on the very day" {
  (water, brown_year, green_year) = each((0, 72, 144), (1, 36, 72), (2, 24, 48), (3, 18, 36))
  expect shade_of(wear_after(0, water)) == :bright
  expect shade_of(wear_after(brown_year * 365 - 1, water)) == :bright
  expect shade_of(wear_after(brown_year * 365, water)) == :brown
  expect shade_of(wear_after(green_year * 365 - 1, water)) == :brown
  expect shade_of(wear_after(green_year * 365, water)) == :green
}

test "sheets that are laid together in year 60 ripen to all three shades" {
  expect ripens_to(60 * 365, 0) == :bright
  expect ripens_to(60 * 365, 1) == :brown
  expect ripens_to(60 * 365, 3) == :green
}
