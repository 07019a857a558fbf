import test_tabs { BrowserTab, css, wait }
import ../helpers {
  acorn, acorn_grid, begin_paused, figures, miniature, open_page, painted_roof, remark, take_steps,
}

with test_tabs

test "the years pass once the century has begun, and a press on the roof replaces one panel" {
  set_time_limit(120s)
  tab = open_page()
  wait(2s)
  tab.click("Begin the century")
  expect figures(tab) == ["0", "1 of 3", "39"]
  wait(3s)
  tab.click(css("canvas"))
  expect figures(tab) == ["5", "1 of 3", "38"]
  wait(2s)

  // A step puts the roofer in the middle of a panel, where he hides none of the points that are
  // read.
  tab.press("p")
  take_steps(tab, 1)
  wait(400ms)
  expect painted_roof(tab, acorn_grid) == "....o...." + " .........".repeat(7)
}

fn year(tab: BrowserTab) -> Int {
  figures(tab)[0].to_int() else panic("the year isn't a number")
}

test "each way of pressing uses one sheet" {
  set_time_limit(120s)
  tab = open_page()
  begin_paused(tab)
  take_steps(tab, 8)
  tab.click("Replace panel")
  tab.click("Step")

  // Step has the focus, but Space still replaces the panel.
  tab.press("space")
  tab.click("Step")
  tab.press_in("Replace panel", "enter")
  tab.click("Step")
  tab.tap("Replace panel")
  expect figures(tab) == ["4", "1 of 3", "35"]
  expect remark(tab) == "Oh dear. That will be brown, not green."
}

test "a press on the ladder, a second press and a held key all waste nothing" {
  set_time_limit(120s)
  tab = open_page()
  begin_paused(tab)
  tab.press("space")
  expect remark(tab) == "There's no panel on the ladder."
  take_steps(tab, 12)
  tab.press("space")
  expect remark(tab) == "Well timed. That will be brown in year 100."
  tab.key_down("space")
  expect remark(tab) == "That one is brand new."
  take_steps(tab, 7)
  tab.key_repeat("space")
  tab.key_up("space")
  expect figures(tab)[2] == "38"

  tab.press("space")
  expect remark(tab) == "Too soon: that will be green, not brown. Come back to it."
}

test "no years pass while the game is paused, or after the tab has been hidden" {
  set_time_limit(120s)
  tab = open_page()
  begin_paused(tab)
  wait(2s)
  expect year(tab) == 0
  tab.click("Resume")
  wait(1s)
  tab.hide()
  tab.show()
  wait(2s)
  expect year(tab) == 2 and tab.is_visible("Resume")
}

fn years_in_a_second(tab: BrowserTab) -> Int {
  before = year(tab)
  wait(1s)
  year(tab) - before
}

test "the roofer hurries for as long as the key or the button is held" {
  set_time_limit(120s)
  tab = open_page()
  tab.click("Begin the century")
  tab.key_down("right")
  expect years_in_a_second(tab) >= 7
  tab.key_up("right")
  expect years_in_a_second(tab) <= 3
  tab.finger_down("Hold to hurry", 10.0, 10.0)
  expect years_in_a_second(tab) >= 7
  tab.cancel_touch()
  expect years_in_a_second(tab) <= 3
}

test "the forecast shows what each new sheet will become, and not how it looks today" {
  set_time_limit(120s)
  tab = open_page()
  begin_paused(tab)
  take_steps(tab, 11)
  tab.press("space")
  expect miniature(tab, "#wanted", acorn_grid) == acorn
  expect miniature(tab, "#forecast", acorn_grid) == "...#....." + " .........".repeat(7)
}

test "the almanac follows the year, and picks out the row for the next tag" {
  set_time_limit(120s)
  tab = open_page()
  begin_paused(tab)
  take_steps(tab, 12)
  expect tab.count(css(".almanac li")) == 2
  expect tab.texts(css(".almanac .current")) == ["Sheltered 0–27 28–99"]
  expect tab.attribute(css(".current i"), "style") == "left: 5%;"
  take_steps(tab, 1)
  expect tab.texts(css(".almanac .current")) == ["Open 0–27 28–63 64–99"]
  expect tab.texts(css(".almanac .brown")) == ["0–27", "28–63"]
}

test "a sheet that changes nothing isn't praised" {
  set_time_limit(120s)
  tab = open_page()
  begin_paused(tab)
  take_steps(tab, 13)
  tab.press("space")
  expect remark(tab) == "A sheet wasted: that would have been green anyway."
}

test "the roofer waits for the first press only if hints are on" {
  set_time_limit(120s)
  tab = open_page()
  tab.click("Begin the century")
  wait(6s)
  expect year(tab) == 5
  expect remark(tab) == "This panel is due. Press Space, or the roof, to replace it."
  tab.click("Foreman's hints")
  wait(1s)
  expect year(tab) > 5
}

fn press_at_each_step(tab: BrowserTab, count: Int) {
  for _ in 0..count {
    take_steps(tab, 1)
    tab.press("space")
  }
}

// The count of sheets, and any warning that a screen reader would announce beside it.
fn stock(tab: BrowserTab) -> (Text, Text) {
  (figures(tab)[2], tab.texts(css(".figures [role=status]")).join(""))
}

test "a shortage shows by the count of sheets, and doesn't move the hammer" {
  set_time_limit(180s)
  tab = open_page()
  tab.resize(each(1280, 390, 320), 800)
  begin_paused(tab)
  take_steps(tab, 11)
  wait(1s)
  hammer = tab.bounding_box("Replace panel")

  // Only the first of these is due, so the rest use up the spares.
  press_at_each_step(tab, 6)
  expect stock(tab) == ("33", "")
  press_at_each_step(tab, 1)
  expect stock(tab) == ("32", "1 sheet short")
  expect tab.bounding_box("Replace panel") == hammer
  press_at_each_step(tab, 1)
  expect stock(tab) == ("31", "2 sheets short")

  // These three are well timed.
  take_steps(tab, 1)
  press_at_each_step(tab, 3)
  expect stock(tab) == ("28", "2 sheets short")
  expect tab.bounding_box("Replace panel") == hammer
  expect not tab.bounding_box(css(".figures [role=status]")).overlaps(hammer)
  expect not tab.overflows_horizontally(css("html, aside"))
}

test "a shortage shows without hints too, and goes when a cross takes a tag's place" {
  set_time_limit(120s)
  tab = open_page()
  tab.click("Foreman's hints")
  begin_paused(tab)
  expect tab.count(css(".figures [role=status]")) == 1

  // The stalk, at step 12, is missed.
  take_steps(tab, 12)
  press_at_each_step(tab, 6)
  expect stock(tab) == ("33", "")
  press_at_each_step(tab, 1)
  expect stock(tab) == ("32", "1 sheet short")
  take_steps(tab, 2)
  expect stock(tab) == ("32", "1 sheet short")
  take_steps(tab, 1)
  expect stock(tab) == ("32", "")
}

test "a shortage goes with the last sheet, and doesn't follow into a new century" {
  set_time_limit(120s)
  tab = open_page("/?design=acorn-{"2".repeat(69)}000")
  begin_paused(tab)
  take_steps(tab, 12)
  press_at_each_step(tab, 7)
  expect stock(tab) == ("1", "2 sheets short")
  if each(true, false) {
    press_at_each_step(tab, 1)
    expect stock(tab) == ("0", "")
  } else {
    tab.click("Start over")
    tab.click("Abandon")
    expect stock(tab) == ("8", "")
  }
}

test "keys do nothing while Ctrl is held, and a capital P resumes" {
  set_time_limit(120s)
  tab = open_page()
  begin_paused(tab)
  take_steps(tab, 12)
  tab.focus(css("canvas"))
  for key in ["ctrl+space", "ctrl+right", "ctrl+right", "ctrl+right"] { tab.press(key) }
  expect figures(tab) == ["5", "1 of 3", "39"] and tab.is_visible("Resume")
  tab.press("P")
  expect tab.is_visible("Pause")
}
