import test_tabs { BrowserTab, css, wait }
import ../helpers {
  acorn, acorn_grid, begin_paused, drawn_crosses, figures, finish_by_keys, herring_grid, open_page,
  painted_roof, press_panel, take_steps, terms, walk_and_press,
}

with test_tabs

const extra_lap = "An extra lap"

const no_crown =
  "Every panel ripened on cue. Do it without hints or the extra lap to earn the master's crown."

// The acorn's roof, with just its top left panel brown.
const corner_link = "/?design=acorn-1{"2".repeat(71)}"

fn is_on(tab: BrowserTab) -> Bool {
  checked = tab.attribute(extra_lap, "aria-checked")
  expect checked == "true" or checked == "false"
  checked == "true"
}

test "the letter's count of laps follows the extra lap, which is off for each design that's chosen" {
  set_time_limit(120s)
  tab = open_page()
  expect not is_on(tab) and terms(tab) == "3 laps of the roof · 34 sheets and 5 spares"
  expect tab.is_visible("More second chances, but no crown.")
  tab.click(extra_lap)
  expect is_on(tab) and terms(tab) == "4 laps of the roof · 34 sheets and 5 spares"
  tab.click("The Butterfly")
  expect not is_on(tab) and terms(tab) == "5 laps of the roof · 69 sheets and 5 spares"
  tab.click(extra_lap)
  expect terms(tab) == "6 laps of the roof · 69 sheets and 5 spares"
  tab.click("The Butterfly")
  expect not is_on(tab) and terms(tab) == "5 laps of the roof · 69 sheets and 5 spares"
}

test "a roof that takes baffles offers no extra lap, and keeps its two laps" {
  set_time_limit(120s)
  tab = open_page()
  tab.click(extra_lap)
  for title in ["The Pail", "The Umbrella", "The Owl"] {
    tab.click(title)
    expect tab.count(extra_lap) == 0 and terms(tab).starts_with("2 laps of the roof")
  }

  tab.visit("/?design=pail-{"2".repeat(71)}0")
  expect tab.is_visible("A Citizen's Design") and tab.count(extra_lap) == 0
}

// The foreman lays the stalk at step 12, which is in year 5 of three laps, and year 3 of four.
test "the foreman's time lapse follows the extra lap at once" {
  set_time_limit(120s)
  tab = open_page()
  tab.type("Year of the time lapse", "4")
  for top_row in [".........", "....o....", "........."] {
    wait(400ms)
    expect painted_roof(tab, acorn_grid).first_bytes(9) == top_row
    tab.click(extra_lap)
  }

  tab.click("Anniversary")
  wait(400ms)
  expect is_on(tab) and painted_roof(tab, acorn_grid) == acorn
}

const sheltered_runs: List<(Int, Int)> = [(12, 12), (21, 23), (27, 29), (41, 42)]

test "the open browns can wait for the third lap of four, but not of three" {
  set_time_limit(5m)
  (has_extra_lap, year, lap, crosses) = each((true, "37", "2 of 4", 0), (false, "50", "2 of 3", 11))
  tab = open_page()
  if has_extra_lap { tab.click(extra_lap) }
  begin_paused(tab)
  walk_and_press(tab, sheltered_runs, 0, 121)
  expect figures(tab) == [year, lap, "30"]
  wait(1s)
  expect drawn_crosses(tab, acorn_grid).size == crosses
}

test "a press is judged on the route that's played, which is fixed, and outlasts Start over" {
  set_time_limit(5m)
  (has_extra_lap, remark, lap) = each(
    (true, "Too soon: that will be brown, not bright. Come back to it.", "1 of 4"),
    (false, "Well timed. That will be bright in year 100.", "1 of 3"),
  )
  tab = open_page()
  if has_extra_lap { tab.click(extra_lap) }
  begin_paused(tab)
  walk_and_press(tab, [(155, 155)], 0, 155)
  expect tab.is_visible(remark) and tab.count(extra_lap) == 0
  tab.click("Start over")
  tab.click("Abandon")
  expect figures(tab)[1] == lap
}

test "a perfect acorn with the extra lap keeps its stars, and earns the crown once that's off" {
  set_time_limit(15m)
  tab = open_page()
  tab.resize(400, 700)
  tab.click("Foreman's hints")
  tab.click(extra_lap)
  begin_paused(tab)
  later_runs = [(179, 180), (190, 193), (196, 200), (286, 290), (295, 299), (305, 307), (315, 315)]
  walk_and_press(tab, sheltered_runs + later_runs, 0, 320)
  expect tab.texts(css("h2")) == ["A perfect likeness"] and tab.is_visible(no_crown)
  expect terms(tab) == "72 of 72 panels right · 34 sheets used" and tab.count(extra_lap) == 0

  if each(true, false) {
    tab.reload()
    expect tab.name_of(css("#design-acorn .stars")) == "3 of 3 stars" and not is_on(tab)
    return
  }

  tab.click("Try this roof again")
  expect is_on(tab)
  tab.click(extra_lap)
  begin_paused(tab)
  usual_runs = [(99, 100), (110, 113), (116, 120), (155, 155), (206, 210), (215, 219), (225, 227)]
  walk_and_press(tab, sheltered_runs + usual_runs, 0, 240)
  expect tab.texts(css("h2")) == ["A master's roof"]
  expect tab.name_of(css("#design-acorn .stars")) == "3 of 3 stars and the master's crown"
}

test "a citizen's design gets its second chance only with the extra lap" {
  set_time_limit(5m)
  has_extra_lap = each(true, false)
  tab = open_page(corner_link)
  expect not is_on(tab)
  if has_extra_lap { tab.click(extra_lap) }
  begin_paused(tab)
  walk_and_press(tab, [(88, 88)], 0, 88)
  finish_by_keys(tab)
  expect tab.name_of(css(".letter .stars")) == "{if has_extra_lap { 3 } else { 0 }} of 3 stars"
  expect tab.is_visible(no_crown) == has_extra_lap
  tab.click("Anniversary")
  wait(400ms)
  expect painted_roof(tab, acorn_grid).first_bytes(2) == (if has_extra_lap { "#." } else { "o." })
}

test "the studio and links go by the usual laps, even while the extra lap is on" {
  set_time_limit(180s)
  tab = open_page()
  tab.click("The Herring")
  tab.click(extra_lap)
  tab.click("Draw your own")
  tab.type("Roof", "The Herring's roof, 11 by 6")
  tab.click("brown")

  // A fifth lap would bring brown within reach of this panel.
  press_panel(tab, herring_grid, 2, 6)
  expect terms(tab) == "4 laps of the roof · 0 sheets"
  expect tab.is_visible("The roofer never passes that panel at a time that would leave it brown.")

  press_panel(tab, herring_grid, 2, 5)
  tab.click("Copy a link")
  expect (tab.copied() else "").cut('?').1 == "design=herring-{"2".repeat(15)}1{"2".repeat(50)}"
  tab.click("Send it to the council")
  expect not is_on(tab) and terms(tab) == "4 laps of the roof · 1 sheet and 5 spares"

  tab.click(extra_lap)
  tab.visit("/?design=herring-{"2".repeat(16)}1{"2".repeat(49)}")
  expect tab.is_visible("That link doesn't hold a design that the roofer can make.")
}

// An even share of the century would put steps 84 and 156 on the first day of their years.
test "the almanac is true on the heart's five laps, in the years when it turns to brown" {
  set_time_limit(5m)
  tab = open_page()
  tab.resize(400, 700)
  tab.click("The Heart")
  tab.click(extra_lap)
  begin_paused(tab)
  expect tab.texts(css(".almanac li"))[1..] == ["Open 0–27 28–63 64–99", "Gutter 0–51 52–75 76–99"]
  walk_and_press(tab, [(84, 84)], 0, 84)
  expect figures(tab)[0] == "28" and tab.is_visible("Well timed. That will be brown in year 100.")
  take_steps(tab, 156 - 84)
  tab.press("space")
  expect figures(tab)[0] == "52"
  expect tab.is_visible("Too soon: that will be brown, not bright. Come back to it.")
}
