import test_tabs { BrowserTab, css, wait }
import ../helpers {
  acorn_grid, baffles_left, change_baffle, crosses_counted, drawn_baffles, drawn_crosses,
  herring_grid, open_page, painted_roof, panels_with, point_at_panel, press_panel, refusal, remark,
  spot, terms, umbrella_grid,
}

with test_tabs

fn open_studio() -> BrowserTab {
  tab = open_page()
  tab.click("Draw your own")
  tab
}

fn drag_over(tab: BrowserTab, grid: (Int, Int), panels: [Int]) {
  point_at_panel(tab, grid, panels[0])
  tab.pointer_down()
  for panel in panels[1..] { point_at_panel(tab, grid, panel) }
  tab.pointer_up()
}

test "a design is painted by dragging, outlasts a reload, and reaches a friend by its link" {
  set_time_limit(120s)
  tab = open_studio()
  expect tab.is_disabled("Copy a link") and tab.is_disabled("Send it to the council")
  drag_over(tab, acorn_grid, [0, 1, 2])
  point_at_panel(tab, acorn_grid, 3)
  tab.click("brown")
  drag_over(tab, acorn_grid, [1, 10])
  tab.reload()
  tab.click("Draw your own")
  expect terms(tab) == "3 laps of the roof · 4 sheets"

  tab.click("Copy a link")
  (_, query) = (tab.copied() else "").cut('?')
  tab.close()
  friend = open_page("/?{query else ""}")
  wait(400ms)
  expect painted_roof(friend, acorn_grid) == "o#o...... .#......." + " .........".repeat(6)
}

test "a quick stroke along a row paints all of it" {
  tab = open_studio()
  drag_over(tab, acorn_grid, [63, 67, 71])
  expect terms(tab) == "3 laps of the roof · 9 sheets"
}

// Each is from the middle of one (column, row) to another's, with the panels that it crosses. The
// last two begin and end off the roof.
const strokes: List<((Int, Int), (Int, Int), List<Int>)> = [
  ((1, 2), (5, 2), [19, 20, 21, 22, 23]),
  ((8, 4), (8, 7), [44, 53, 62, 71]),
  ((0, 0), (4, 2), [0, 1, 10, 11, 12, 21, 22]),
  ((3, 5), (2, 7), [48, 56, 57, 65]),
  ((2, -1), (2, 8), [2, 11, 20, 29, 38, 47, 56, 65]),
  ((-1, 0), (-1, 7), []),
]

test "a stroke paints just the panels under it, in any direction, and at any speed" {
  set_time_limit(5m)
  (one_end, other_end, crossed) = strokes[each(0..strokes.size)]
  (from, to, moves) = each((one_end, other_end, 1), (other_end, one_end, 3))
  tab = open_studio()
  canvas = tab.bounding_box(css("canvas"))
  for move in 0..=moves {
    done = F64(move) / F64(moves)
    across = F64(from.0) + 0.5 + F64(to.0 - from.0) * done
    down = F64(from.1) + 0.5 + F64(to.1 - from.1) * done
    (x, y) = spot(canvas, acorn_grid, 0, across, down)
    tab.point_at(css("canvas"), x, y)
    if move == 0 { tab.pointer_down() }
  }

  tab.pointer_up()

  // A dab in the far corner isn't joined to the stroke.
  drag_over(tab, acorn_grid, [8])
  tab.click("Copy a link")
  digits = List.filled_by(72, panel => if panel == 8 or crossed.has(panel) { "0" } else { "2" })
  expect (tab.copied() else "").cut_last('-').1 == digits.join("")
}

test "two fingers paint a stroke each, and nothing between them" {
  set_time_limit(120s)
  tab = open_studio()
  canvas = tab.bounding_box(css("canvas"))
  (left, top) = spot(canvas, acorn_grid, 0, 0.5, 0.5)
  (right, low) = spot(canvas, acorn_grid, 26, 0.5, 0.5)
  tab.finger_down(css("canvas"), left, top, finger: 1)
  tab.finger_down(css("canvas"), right, top, finger: 2)
  tab.finger_move(css("canvas"), left, low, finger: 1)
  tab.finger_up(finger: 1)
  tab.finger_move(css("canvas"), right, low, finger: 2)
  tab.finger_up(finger: 2)
  wait(400ms)
  expect painted_roof(tab, acorn_grid) == "o.......o o.......o o.......o" + " .........".repeat(5)
}

test "a color that the route can't give is refused, with the reason" {
  set_time_limit(120s)
  tab = open_studio()
  tab.type("Roof", "The Herring's roof, 11 by 6")
  tab.click("brown")
  drag_over(tab, herring_grid, [26, 27])
  expect terms(tab) == "4 laps of the roof · 1 sheet"
  expect tab.is_visible("The roofer never passes that panel at a time that would leave it brown.")

  // He passes these two torrent panels before year 64, and next after year 82.
  expect drawn_crosses(tab, herring_grid) == [(2, 6), (3, 6)]
}

test "Undo brings a cleared design back to its own roof" {
  tab = open_studio()
  drag_over(tab, acorn_grid, [71])
  tab.click("Clear")
  expect terms(tab) == "3 laps of the roof · 0 sheets"
  tab.type("Roof", "The Heart's roof, 9 by 6")
  wait(400ms)
  tab.click("Undo")
  expect terms(tab) == "4 laps of the roof · 0 sheets"
  tab.type("Roof", "The Acorn's roof, 9 by 8")
  expect terms(tab) == "3 laps of the roof · 1 sheet"
}

test "a draft that's painted back to plain green is blank, and can be painted again" {
  set_time_limit(120s)
  tab = open_studio()
  tab.type("Roof", "The Herring's roof, 11 by 6")
  drag_over(tab, herring_grid, [65])
  tab.click("green")
  drag_over(tab, herring_grid, [65])
  expect terms(tab) == "4 laps of the roof · 0 sheets"
  expect tab.is_disabled("Copy a link") and tab.is_disabled("Send it to the council")
  tab.click("bright")
  drag_over(tab, herring_grid, [64])
  tab.click("Send it to the council")
  expect terms(tab) == "4 laps of the roof · 1 sheet and 5 spares"
}

test "Undo keeps what has been painted since Clear, in this tab or in another" {
  set_time_limit(180s)
  tab = open_studio()
  painter = if each(false, true) { open_studio() } else { tab }
  drag_over(tab, acorn_grid, [0, 1])
  tab.click("Clear")
  wait(400ms)
  painter.click("brown")
  drag_over(painter, acorn_grid, [1, 2, 3])
  wait(400ms)
  tab.click("Undo")
  wait(400ms)
  expect painted_roof(tab, acorn_grid) == "o###....." + " .........".repeat(7)
}

test "a design can be painted from the keyboard, and then played" {
  tab = open_studio()
  tab.focus(css("canvas"))
  for key in ["left", "up", "down", "right", "right", "space"] { tab.press(key) }
  tab.click("Send it to the council")
  expect terms(tab) == "3 laps of the roof · 1 sheet and 5 spares"
  tab.click("Begin the century")
  expect tab.count(css("#wanted rect.bright[x='2'][y='1']")) == 1
}

fn choose_umbrella(tab: BrowserTab) { tab.type("Roof", "The Umbrella's roof, 11 by 8") }

fn steer(tab: BrowserTab, row: Int, column: Int, button: Str) {
  tab.click("Choose a panel for a baffle")
  change_baffle(tab, umbrella_grid, row, column, button)
}

fn paint_umbrella(tab: BrowserTab, row: Int, column: Int, shade: Str) {
  tab.click(shade)
  press_panel(tab, umbrella_grid, row, column)
}

fn has_sheets(tab: BrowserTab, sheets: Str) -> Bool {
  terms(tab) == "2 laps of the roof · {sheets} An allowance of 5 baffles"
}

test "the draft's baffles decide what can be painted, and outlast a reload and Clear" {
  set_time_limit(180s)
  tab = open_studio()
  choose_umbrella(tab)
  paint_umbrella(tab, 4, 4, "brown")
  expect tab.is_visible("The roofer never passes that panel at a time that would leave it brown.")
  steer(tab, 3, 5, "Left")
  tab.reload()
  tab.click("Draw your own")
  choose_umbrella(tab)
  expect drawn_baffles(tab, umbrella_grid) == [[(3, 5)], []] and has_sheets(tab, "0 sheets")
  expect panels_with(tab, umbrella_grid, (0.39, 0.5), color => color.b > color.g).has((8, 4))
  expect tab.is_disabled("Copy a link") and tab.is_disabled("Send it to the council")

  paint_umbrella(tab, 4, 4, "brown")
  for button in ["Remove", "Right", "Remove all"] {
    steer(tab, 3, 5, button)
    expect refusal(tab) == "That would put a painted panel out of reach."
    expect tab.is_visible("Row 3, column 5: Gutter, baffle points left")
  }

  tab.click("Copy a link")
  expect (tab.copied() else "").cut('?').1
    == "design=umbrella-{"2".repeat(26)}5{"2".repeat(9)}1{"2".repeat(51)}"

  // Undo brings back just the paint that's still in reach.
  paint_umbrella(tab, 8, 1, "bright")
  tab.click("Clear")
  expect has_sheets(tab, "0 sheets") and baffles_left(tab) == "4 baffles left"
  steer(tab, 3, 5, "Remove")
  wait(400ms)
  tab.click("Undo")
  expect has_sheets(tab, "1 sheet") and baffles_left(tab) == "5 baffles left"
  wait(400ms)
  expect painted_roof(tab, umbrella_grid) == "........... ".repeat(7) + "o.........."
}

test "the studio keeps the rules for baffles, and the council gets the design without them" {
  set_time_limit(180s)
  tab = open_studio()
  choose_umbrella(tab)
  steer(tab, 2, 1, "Left")
  expect refusal(tab) == "That baffle would point off the roof."
  tab.focus(css("canvas"))
  for key in ["down", "right", "right", "right", "right", "l", "space"] { tab.press(key) }
  expect refusal(tab) == "" and has_sheets(tab, "0 sheets")
  paint_umbrella(tab, 4, 4, "brown")
  tab.click("Send it to the council")
  expect crosses_counted(tab) == "1 panel out of reach" and baffles_left(tab) == "5 baffles left"
}

test "a roof that takes no baffles has no tools for them, and choosing it picks the brush up" {
  set_time_limit(120s)
  tab = open_studio()
  choose_umbrella(tab)
  tab.click("Choose a panel for a baffle")
  tab.type("Roof", "The Acorn's roof, 9 by 8")
  for key in ["r", "space"] { tab.press_in(css("canvas"), key) }
  expect tab.count(css(".baffles")) == 0 and terms(tab) == "3 laps of the roof · 1 sheet"
}

test "a draft that was saved before there were baffles still opens" {
  tab = open_studio()
  tab.store(
    :local,
    "copper.drafts",
    `{"codes":{"heart":"","acorn":"acorn-01` + "2".repeat(70) + `"}}`,
  )
  expect terms(tab) == "3 laps of the roof · 2 sheets"
}

test "two tabs share a draft's baffles, and one can't take away what the other's paint needs" {
  set_time_limit(180s)
  (tab, other) = (open_studio(), open_studio())
  choose_umbrella(tab)
  choose_umbrella(other)
  steer(tab, 3, 5, "Left")
  wait(400ms)
  paint_umbrella(other, 4, 4, "brown")
  wait(400ms)
  tab.click("Remove")
  expect refusal(tab) == "That would put a painted panel out of reach."
}

test "a brush's refusal and a baffle's both show, and each goes in its own way" {
  set_time_limit(120s)
  tab = open_studio()
  choose_umbrella(tab)
  paint_umbrella(tab, 4, 1, "brown")
  tab.click("Left")
  expect remark(tab) == "The roofer never passes that panel at a time that would leave it brown."
  expect refusal(tab) == "That baffle would point off the roof."
  tab.click("bright")
  expect (remark(tab), refusal(tab)) == ("", "That baffle would point off the roof.")
  press_panel(tab, umbrella_grid, 4, 1)
  expect (remark(tab), refusal(tab)) == ("", "") and has_sheets(tab, "1 sheet")
}

test "a damaged draft opens blank with no message, and painting it leaves the other drafts alone" {
  set_time_limit(120s)
  heart = `"heart":"heart-0` + "2".repeat(53) + `"`
  tab = open_page()
  tab.store(
    :local,
    "copper.drafts",
    "\{\"codes\":\{\"acorn\":\"acorn-9{"2".repeat(71)}\",{heart}}}",
  )
  tab.reload()
  tab.click("Draw your own")
  expect terms(tab) == "3 laps of the roof · 0 sheets"
  expect remark(tab) == "" and tab.count(css(".toast")) == 0
  drag_over(tab, acorn_grid, [1])
  expect tab.stored(:local, "copper.drafts")
    == "\{\"codes\":\{\"acorn\":\"acorn-20{"2".repeat(70)}\",{heart}}}"
  tab.type("Roof", "The Heart's roof, 9 by 6")
  expect terms(tab) == "4 laps of the roof · 1 sheet"
}
