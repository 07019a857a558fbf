import test_tabs { open_tab, wait }
import ./helpers { acorn, acorn_grid, painted_roof }

with test_tabs

test "the page opens on the roof as the town hopes to see it" {
  tab = open_tab("/")
  wait(100ms)
  expect painted_roof(tab, acorn_grid) == acorn
}
