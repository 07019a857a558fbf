import test_tabs { BrowserTab, css, wait }
import ../helpers {
  acorn, acorn_grid, begin_paused, figures, finish_by_keys, hurry_to_the_end, miniature, open_page,
  painted_roof, take_steps,
}

with test_tabs

// A lap is 80 steps: 8 on the ladder, and then 9 for each row. These are the runs of steps for the
// sheltered browns on the first lap, the open browns on the second, and the brights on the third.
const acorn_runs = [
  (12, 12), (21, 23), (27, 29), (41, 42),
  (99, 100), (110, 113), (116, 120),
  (206, 210), (215, 219), (225, 227), (235, 235),
]

fn make_the_acorn(tab: BrowserTab) {
  for step in 0..240 {
    if acorn_runs.any(run => run.0 <= step <= run.1) { tab.press("space") }
    tab.press("right")
  }
}

fn best_for_acorn(tab: BrowserTab) -> Text { tab.name_of(css("#design-acorn .stars")) }

test "an acorn that's made by the almanac earns the crown, which a worse try doesn't take away" {
  set_time_limit(6m)
  tab = open_page()
  tab.click("Foreman's hints")
  begin_paused(tab)
  make_the_acorn(tab)
  expect tab.is_visible("A master's roof")
  expect tab.texts(css(".terms")) == ["72 of 72 panels right · 34 sheets used"]
  tab.click("Anniversary")
  wait(400ms)
  expect painted_roof(tab, acorn_grid) == acorn
  expect miniature(tab, "#forecast", acorn_grid) == acorn

  tab.click("Try this roof again")
  begin_paused(tab)
  expect figures(tab) == ["0", "1 of 3", "39"]
  take_steps(tab, 8)
  tab.press("space")
  hurry_to_the_end(tab)
  expect tab.is_visible("A puzzling roof")
  expect tab.texts(css(".terms")) == ["37 of 72 panels right · 1 sheet used"]
  tab.reload()
  expect best_for_acorn(tab) == "3 of 3 stars and the master's crown"
  expect tab.name_of(css("#design-heart .stars")) == "0 of 3 stars"
}

test "a peek at the hints costs the crown, and the next design follows" {
  set_time_limit(6m)
  tab = open_page()
  tab.click("Foreman's hints")
  begin_paused(tab)
  tab.click("Foreman's hints")
  wait(400ms)
  tab.click("Foreman's hints")
  make_the_acorn(tab)
  expect tab.is_visible("A perfect likeness") and best_for_acorn(tab) == "3 of 3 stars"
  tab.click("Next: The Heart")
  expect tab.texts(css(".terms")) == ["4 laps of the roof · 36 sheets and 5 spares"]
}

test "a press that comes too late doesn't throw the finished roof away" {
  set_time_limit(120s)
  tab = open_page()
  begin_paused(tab)
  take_steps(tab, 12)
  tab.press("space")
  tab.click("The Fox")
  tab.click("Keep working")
  finish_by_keys(tab)
  tab.press("space")
  expect tab.texts(css("h2")) == ["A puzzling roof"]
}

test "nor does it work any other button that had the focus, even if it's held over the end" {
  set_time_limit(5m)
  tab = open_page()
  tab.resize(400, 700)
  begin_paused(tab)
  tab.focus(each("Sound", "The Acorn", "Draw your own"))
  is_held = each(false, true)
  if is_held { tab.key_down("space") }
  finish_by_keys(tab)
  if is_held { tab.key_repeat("space") } else { tab.key_down("space") }
  tab.key_up("space")
  expect tab.texts(css("h2")) == ["A puzzling roof"]
  expect tab.attribute("Sound", "aria-pressed") == "true"
  expect tab.is_visible("Pause the time lapse")
}
