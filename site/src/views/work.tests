import test_tabs { css, wait }
import ../helpers { acorn_grid, figures, open_page, painted_roof }

with test_tabs

test "the years pass once the century has begun, and a press on the roof replaces one panel" {
  tab = open_page()
  wait(2s)
  tab.click("Begin the century")
  expect figures(tab) == ["0", "1 of 3", "39"]
  wait(3s)
  tab.click(css("canvas"))
  expect figures(tab) == ["5", "1 of 3", "38"]
  wait(2s)
  expect painted_roof(tab, acorn_grid) == "....o...." + " .........".repeat(7)
}
