import test_tabs { BrowserTab, css, wait }
import ../helpers {
  baffles_left, begin_paused, change_baffle, crosses_counted, drawn_baffles, drawn_crosses,
  drawn_drops, hurry_to_the_end, open_page, open_phone, panels_with, press_panel, refusal, remark,
  spot, terms, umbrella_grid,
}

with test_tabs

fn open_umbrella() -> BrowserTab {
  tab = open_page()
  tab.click("The Umbrella")
  tab
}

fn needs(tab: BrowserTab, row: Int, column: Int) -> Text {
  press_panel(tab, umbrella_grid, row, column)
  tab.texts(css(".chosen strong")).join("")
}

fn almanac_rows(tab: BrowserTab) -> List<Text> { tab.texts(css(".exposure")) }

test "the umbrella opens with seven crosses, and without the foreman's time lapse" {
  set_time_limit(180s)
  tab = open_umbrella()
  expect terms(tab) == "2 laps of the roof · 39 sheets and 5 spares An allowance of 5 baffles"
  expect crosses_counted(tab) == "7 panels out of reach" and tab.is_disabled("Begin the century")
  expect drawn_crosses(tab, umbrella_grid)
    == [(3, 9), (4, 4), (4, 5), (4, 7), (4, 8), (4, 9), (8, 5)]
  expect needs(tab, 4, 4) == "Needs Gutter or Torrent" and needs(tab, 3, 9) == "Needs Open"
  expect needs(tab, 3, 3) == "" and tab.is_visible("Can be bright in year 100")
  expect baffles_left(tab) == "5 baffles left" and drawn_baffles(tab, umbrella_grid) == [[], []]
  expect almanac_rows(tab) == ["Open", "Gutter"]
  expect tab.count(css(".lapse")) == 0
}

test "the crosses, the almanac and Begin follow each baffle" {
  set_time_limit(180s)
  tab = open_umbrella()
  change_baffle(tab, umbrella_grid, 3, 5, "Left")
  expect crosses_counted(tab) == "7 panels out of reach" and baffles_left(tab) == "4 baffles left"
  expect drawn_crosses(tab, umbrella_grid).has((5, 4))
    and needs(tab, 5, 4) == "Needs Open or Torrent"
  change_baffle(tab, umbrella_grid, 4, 4, "Left")
  expect crosses_counted(tab) == "4 panels out of reach"
  change_baffle(tab, umbrella_grid, 1, 9, "Left")
  change_baffle(tab, umbrella_grid, 2, 8, "Left")
  expect crosses_counted(tab) == "3 panels out of reach"
  expect drawn_crosses(tab, umbrella_grid) == [(4, 7), (4, 8), (5, 7)]
  expect almanac_rows(tab) == ["Open", "Gutter", "Torrent"]
  change_baffle(tab, umbrella_grid, 3, 7, "Right")
  expect crosses_counted(tab) == "0 panels out of reach" and drawn_crosses(tab, umbrella_grid) == []
  expect baffles_left(tab) == "0 baffles left" and tab.is_enabled("Begin the century")

  change_baffle(tab, umbrella_grid, 1, 1, "Right")
  expect refusal(tab) == "There are no baffles left."
  expect drawn_baffles(tab, umbrella_grid) == [[(1, 9), (2, 8), (3, 5), (4, 4)], [(3, 7)]]
  change_baffle(tab, umbrella_grid, 4, 4, "Right")
  expect refusal(tab) == "" and tab.is_disabled("Begin the century")
}

test "a change that breaks a rule is refused with its reason, and changes nothing" {
  set_time_limit(180s)
  tab = open_umbrella()
  change_baffle(tab, umbrella_grid, 2, 1, "Left")
  expect refusal(tab) == "That baffle would point off the roof."
  change_baffle(tab, umbrella_grid, 8, 5, "Right")
  expect refusal(tab) == "A baffle can't sit in the bottom row."
  for (row, column, button) in [
    (1, 9, "Right"), (2, 9, "Left"), (3, 8, "Left"), (1, 5, "Right"), (2, 6, "Right"),
  ] {
    change_baffle(tab, umbrella_grid, row, column, button)
    expect refusal(tab) == ""
  }

  change_baffle(tab, umbrella_grid, 1, 9, "Remove")
  expect refusal(tab) == "Three streams would share a panel."
  expect drawn_baffles(tab, umbrella_grid) == [[(2, 9), (3, 8)], [(1, 5), (1, 9), (2, 6)]]
  tab.click("Remove all")
  expect refusal(tab) == "" and baffles_left(tab) == "5 baffles left"
  expect drawn_baffles(tab, umbrella_grid) == [[], []]
}

test "the drops and the streams follow the baffles, and any two that meet can both be seen" {
  set_time_limit(180s)
  tab = open_page("/?design=umbrella-{"2".repeat(72)}0{"2".repeat(15)}")
  tab.resize(1280, 800)
  wait(400ms)
  expect drawn_drops(tab, umbrella_grid, 72) == 2

  // The first stream crosses the second, and then meets the third.
  for (row, column, button) in [(1, 5, "Right"), (2, 6, "Right"), (2, 7, "Left"), (3, 9, "Left")] {
    change_baffle(tab, umbrella_grid, row, column, button)
  }

  change_baffle(tab, umbrella_grid, 4, 8, "Left")
  wait(400ms)
  expect drawn_drops(tab, umbrella_grid, 72) == 3
  in_bottom_row = [0.39, 0.61].map(across => {
    panels_with(tab, umbrella_grid, (across, 0.5), color => color.b > color.g)
      .filter(place => place.0 == 8)
  })

  expect in_bottom_row == [[(8, 7)], [(8, 6), (8, 7)]]
}

test "baffles are set, turned and removed from the keyboard" {
  set_time_limit(120s)
  tab = open_umbrella()
  tab.focus(css("canvas"))
  expect tab.is_visible("Row 3, column 9: Gutter, no baffle")
  for key in ["up", "up", "up", "r", "l", "down", "left", "ctrl+l"] { tab.press(key) }
  expect tab.is_visible("Row 2, column 8: Gutter, no baffle")
  tab.press_in("Left", "r")
  expect tab.is_visible("Row 2, column 8: Gutter, baffle points right")
  expect baffles_left(tab) == "3 baffles left"
  tab.press_in(css("canvas"), "delete")
  expect drawn_baffles(tab, umbrella_grid) == [[(1, 9)], []]
}

test "on a phone, a finger sets a baffle, with the roof and the buttons both in view" {
  set_time_limit(120s)
  tab = open_phone(340, 640)
  tab.tap("The Umbrella")
  (x, y) = spot(tab.bounding_box(css("canvas")), umbrella_grid, 26, 0.5, 0.5)
  tab.finger_down(css("canvas"), x, y)
  tab.finger_up()
  tab.tap("Left")
  expect tab.is_visible("Row 3, column 5: Gutter, baffle points left")
  last_line = tab.bounding_box(css(".refusal"))
  expect tab.bounding_box(css("canvas")).y >= 0.0 and last_line.y + last_line.height <= 640.0
  expect not tab.overflows_horizontally(css("html, aside"))
}

// (4, 4) is brown, and the designer's baffle on (3, 5) points left.
fn citizens_link(baffle: Str) -> Text {
  "/?design=umbrella-{"2".repeat(26)}{baffle}{"2".repeat(9)}1{"2".repeat(51)}"
}

test "a link opens with no baffles, and any layout that works will do" {
  set_time_limit(120s)
  tab = open_page(citizens_link("5"))
  expect tab.texts(css("h2")) == ["A Citizen's Design"]
  expect terms(tab) == "2 laps of the roof · 1 sheet and 5 spares An allowance of 5 baffles"
  expect drawn_baffles(tab, umbrella_grid) == [[], []]
    and crosses_counted(tab) == "1 panel out of reach"
  expect tab.is_disabled("Begin the century")
  is_asked = each(false, true)
  if is_asked {
    tab.click("Ask the foreman")
  } else {
    change_baffle(tab, umbrella_grid, 1, 5, "Left")
  }

  tab.click("Begin the century")
  expect drawn_baffles(tab, umbrella_grid) == [[if is_asked { (3, 5) } else { (1, 5) }], []]
}

test "a link is refused if the baffle that its design needs is taken out" {
  tab = open_page(citizens_link("2"))
  expect tab.is_visible("That link doesn't hold a design that the roofer can make.")
  expect tab.texts(css("h2")) == ["The Acorn"]
}

test "a roof that takes no baffles opens with the foreman's time lapse, and no baffle controls" {
  set_time_limit(120s)
  tab = open_page("/?design=acorn-1{"2".repeat(71)}")
  for title in ["A Citizen's Design", "The Heart"] {
    expect tab.texts(css("h2")) == [title] and tab.is_visible("How it should go")
    expect tab.count(css(".lapse")) == 1 and tab.count(css(".baffles, .reach")) == 0
    expect tab.is_enabled("Begin the century")
    tab.click("The Umbrella")
    tab.click("The Heart")
  }
}

const off_roof = "That baffle would point off the roof."

test "a baffle's refusal goes on choosing another panel, the foreman or another design" {
  set_time_limit(120s)
  tab = open_umbrella()
  change_baffle(tab, umbrella_grid, 2, 1, "Left")
  expect refusal(tab) == off_roof
  match each("panel", "Ask the foreman", "The Pail") {
    "panel" => press_panel(tab, umbrella_grid, 2, 2)
    button => tab.click(button)
  }

  expect refusal(tab) == ""
}

test "a baffle's refusal doesn't follow into the century, and a press's doesn't follow out of it" {
  set_time_limit(180s)
  tab = open_umbrella()
  tab.click("Ask the foreman")
  change_baffle(tab, umbrella_grid, 2, 1, "Left")
  expect refusal(tab) == off_roof
  begin_paused(tab)
  expect remark(tab) == "Replace each tagged panel so that it has its tag's color in year 100."
  tab.press("space")
  expect remark(tab) == "There's no panel on the ladder."
  hurry_to_the_end(tab)
  tab.click("Try this roof again")
  expect refusal(tab) == "" and baffles_left(tab) == "0 baffles left"
}

test "a capital R sets a baffle, and Backspace removes it" {
  set_time_limit(120s)
  tab = open_umbrella()
  tab.press_in(css("canvas"), "R")
  expect tab.is_visible("Row 3, column 9: Gutter, baffle points right")
  expect baffles_left(tab) == "4 baffles left"
  tab.press("backspace")
  expect tab.is_visible("Row 3, column 9: Gutter, no baffle")
  expect baffles_left(tab) == "5 baffles left"
}
