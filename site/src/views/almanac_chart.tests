import test_tabs { css }
import ../helpers { begin_paused, figures, open_page, take_steps }

with test_tabs

test "in year 64, the heart's almanac says bright for an open panel, and bright it is" {
  set_time_limit(180s)
  tab = open_page()
  tab.click("The Heart")
  begin_paused(tab)
  take_steps(tab, 154)
  tab.press("space")
  expect figures(tab)[0] == "64"
  expect tab.is_visible("Oh dear. That will be bright, not brown.")
  expect tab.texts(css(".almanac li"))[1] == "Open 0–27 28–63 64–99"
}
