import test_tabs { BrowserTab, css, wait }
import ../helpers {
  acorn, acorn_grid, acorn_runs, baffles_left, begin_paused, change_baffle, drawn_baffles, figures,
  finish_by_keys, hurry_to_the_end, miniature, open_page, painted_roof, press_panel, read_roof,
  shade_mark, take_steps, terms, umbrella_grid, walk_and_press,
}

with test_tabs

fn best_for_acorn(tab: BrowserTab) -> Text { tab.name_of(css("#design-acorn .stars")) }

test "an acorn that's made by the almanac earns the crown, which a worse try doesn't take away" {
  set_time_limit(6m)
  tab = open_page()
  tab.click("Foreman's hints")
  begin_paused(tab)
  walk_and_press(tab, acorn_runs, 0, 240)
  expect tab.is_visible("A master's roof")
  expect terms(tab) == "72 of 72 panels right · 34 sheets used"
  tab.click("Anniversary")
  wait(400ms)
  expect painted_roof(tab, acorn_grid) == acorn
  expect miniature(tab, "#forecast", acorn_grid) == acorn

  tab.click("Try this roof again")
  begin_paused(tab)
  expect figures(tab) == ["0", "1 of 3", "39"]
  take_steps(tab, 8)
  tab.press("space")
  hurry_to_the_end(tab)
  expect tab.is_visible("A puzzling roof")
  expect terms(tab) == "37 of 72 panels right · 1 sheet used"
  tab.reload()
  expect best_for_acorn(tab) == "3 of 3 stars and the master's crown"
  expect tab.name_of(css("#design-heart .stars")) == "0 of 3 stars"
}

test "a peek at the hints costs the crown, and the next design follows" {
  set_time_limit(6m)
  tab = open_page()
  tab.click("Foreman's hints")
  begin_paused(tab)
  tab.click("Foreman's hints")
  wait(400ms)
  tab.click("Foreman's hints")
  walk_and_press(tab, acorn_runs, 0, 240)
  expect tab.is_visible("A perfect likeness") and best_for_acorn(tab) == "3 of 3 stars"
  tab.click("Next: The Heart")
  expect terms(tab) == "4 laps of the roof · 36 sheets and 5 spares"
}

test "a press that comes too late doesn't throw the finished roof away" {
  set_time_limit(120s)
  tab = open_page()
  begin_paused(tab)
  take_steps(tab, 12)
  tab.press("space")
  tab.click("The Fox")
  tab.click("Keep working")
  finish_by_keys(tab)
  tab.press("space")
  expect tab.texts(css("h2")) == ["A puzzling roof"]
}

test "a late Space works no button that had the focus, even if it's held over the century's end" {
  set_time_limit(5m)
  tab = open_page()
  tab.resize(400, 700)
  begin_paused(tab)
  tab.focus(each("Sound", "The Acorn", "Draw your own"))
  is_held = each(false, true)
  if is_held { tab.key_down("space") }
  finish_by_keys(tab)
  if is_held { tab.key_repeat("space") } else { tab.key_down("space") }
  tab.key_up("space")
  expect tab.texts(css("h2")) == ["A puzzling roof"]
  expect tab.attribute("Sound", "aria-pressed") == "true"
  expect tab.is_visible("Pause the time lapse")
}

const umbrella_runs: List<(Int, Int)> = [
  (55, 55), (68, 68), (77, 77), (79, 79), (90, 92), (109, 109), (118, 122), (128, 134), (138, 146),
  (148, 150), (152, 158),
]

const working_baffles: List<List<(Int, Int)>> = [[(1, 9), (2, 8), (3, 5), (4, 4)], [(3, 7)]]

fn finish_the_umbrella(tab: BrowserTab) {
  expect figures(tab)[2] == "5"
  finish_by_keys(tab)
  expect terms(tab) == "88 of 88 panels right · 39 sheets used"
}

fn open_umbrella_without_hints() -> BrowserTab {
  tab = open_page()
  tab.click("Foreman's hints")
  tab.click("The Umbrella")
  tab
}

test "an umbrella that's made under the player's own baffles earns the crown" {
  set_time_limit(8m)
  tab = open_umbrella_without_hints()
  for (row, column) in [(3, 5), (4, 4), (1, 9), (2, 8)] {
    change_baffle(tab, umbrella_grid, row, column, "Left")
  }

  change_baffle(tab, umbrella_grid, 3, 7, "Right")
  begin_paused(tab)
  walk_and_press(tab, umbrella_runs, 0, 159)
  finish_the_umbrella(tab)
  expect tab.is_visible("A master's roof")

  // Both are brown in year 100, but two streams cross (4, 8), and just one crosses (4, 4).
  tab.type("Year of the time lapse", "115")
  wait(400ms)
  fourth_row = read_roof(tab, umbrella_grid, (0.9, 0.5), shade_mark).words().list()[3]
  expect (fourth_row[3], fourth_row[7]) == ('#', '.')

  tab.click("Try this roof again")
  expect drawn_baffles(tab, umbrella_grid) == working_baffles
    and tab.is_enabled("Begin the century")
}

test "the foreman's baffles cost the crown, until the design is chosen afresh" {
  set_time_limit(10m)
  tab = open_umbrella_without_hints()
  change_baffle(tab, umbrella_grid, 1, 1, "Right")
  tab.click("Ask the foreman")
  expect drawn_baffles(tab, umbrella_grid) == working_baffles
  begin_paused(tab)
  take_steps(tab, 44)
  tab.press("space")
  expect tab.is_visible("Too soon: that will be green, not brown. Come back to it.")
  tab.click("Start over")
  tab.click("Abandon")
  tab.press("p")

  // They're fixed now.
  tab.press_in(css("canvas"), "l")
  expect drawn_baffles(tab, umbrella_grid) == working_baffles and tab.count(css(".baffles")) == 0
  walk_and_press(tab, umbrella_runs, 0, 159)
  finish_the_umbrella(tab)
  expect tab.is_visible("A perfect likeness")
  expect tab.name_of(css("#design-umbrella .stars")) == "3 of 3 stars"

  tab.click("The Heart")
  tab.click("The Umbrella")
  expect drawn_baffles(tab, umbrella_grid) == [[], []] and baffles_left(tab) == "5 baffles left"
}

// The one bright panel is in the bottom row, where the second lap gives it under any water.
test "the foreman's help outlasts Try this roof again, but doesn't follow into a new design" {
  set_time_limit(10m)
  tab = open_page()
  tab.resize(400, 700)
  tab.click("Foreman's hints")
  tab.click("Draw your own")
  tab.type("Roof", "The Pail's roof, 9 by 8")
  press_panel(tab, (9, 8), 8, 9)
  tab.click("Send it to the council")
  tab.click("Ask the foreman")
  begin_paused(tab)
  hurry_to_the_end(tab)
  is_afresh = each(false, true)
  if is_afresh {
    tab.click("Draw your own")
    tab.click("Send it to the council")
  } else {
    tab.click("Try this roof again")
  }

  begin_paused(tab)
  take_steps(tab, 151)
  tab.press("space")
  take_steps(tab, 9)
  expect tab.texts(css("h2")) == [if is_afresh { "A master's roof" } else { "A perfect likeness" }]
}

test "the butterfly's verdict offers the pail, which opens with no baffles" {
  set_time_limit(5m)
  tab = open_page()
  tab.resize(400, 700)
  tab.click("The Butterfly")
  begin_paused(tab)
  hurry_to_the_end(tab)
  tab.click("Next: The Pail")
  expect tab.is_visible("6 panels out of reach") and baffles_left(tab) == "3 baffles left"
}

test "each try earns stars by its wrong panels, and the header keeps the best" {
  set_time_limit(15m)
  tab = open_page()
  tab.resize(400, 700)

  // Starting at these steps misses the first 6, 5 and 18 panels that are due.
  for (first_press, title, stars, tally, best) in [
    (29, "A fair likeness", 1, "66 of 72 panels right · 28 sheets used", 1),
    (28, "A fine likeness", 2, "67 of 72 panels right · 29 sheets used", 2),
    (119, "A puzzling roof", 0, "54 of 72 panels right · 16 sheets used", 2),
  ] {
    begin_paused(tab)
    take_steps(tab, first_press)
    walk_and_press(tab, acorn_runs, first_press, 240)
    expect tab.texts(css("h2")) == [title] and terms(tab) == tally
    expect tab.name_of(css(".letter .stars")) == "{stars} of 3 stars"
    expect best_for_acorn(tab) == "{best} of 3 stars"
    tab.click("Try this roof again")
  }
}

test "no next design is offered after the owl, or after a citizen's design" {
  set_time_limit(5m)
  is_owl = each(true, false)
  tab = open_page(if is_owl { "/" } else { "/?design=acorn-1{"2".repeat(71)}" })
  tab.resize(400, 700)
  if is_owl {
    tab.click("The Owl")
    tab.click("Ask the foreman")
  }

  begin_paused(tab)
  hurry_to_the_end(tab)
  expect tab.texts(css("aside button")) == ["Try this roof again"]
}
