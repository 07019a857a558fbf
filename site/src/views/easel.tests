import test_tabs { BrowserTab, css, wait }
import ../helpers { acorn_grid, open_page, painted_roof, read_roof, spot }

with test_tabs

const herring_grid = (11, 6)

fn open_studio() -> BrowserTab {
  tab = open_page()
  tab.click("Draw your own")
  tab
}

fn point_at_panel(tab: BrowserTab, grid: (Int, Int), panel: Int) {
  (x, y) = spot(tab.bounding_box(css("canvas")), grid, panel, 0.5, 0.5)
  tab.point_at(css("canvas"), x, y)
}

fn drag_over(tab: BrowserTab, grid: (Int, Int), panels: [Int]) {
  point_at_panel(tab, grid, panels[0])
  tab.pointer_down()
  for panel in panels[1..] { point_at_panel(tab, grid, panel) }
  tab.pointer_up()
}

fn terms(tab: BrowserTab) -> Text { tab.texts(css(".terms")).join("") }

test "a design is painted by dragging, outlasts a reload, and reaches a friend by its link" {
  set_time_limit(120s)
  tab = open_studio()
  expect tab.is_disabled("Copy a link") and tab.is_disabled("Send it to the council")
  drag_over(tab, acorn_grid, [0, 1, 2])
  point_at_panel(tab, acorn_grid, 3)
  tab.click("brown")
  drag_over(tab, acorn_grid, [1, 10])
  tab.reload()
  tab.click("Draw your own")
  expect terms(tab) == "3 laps of the roof · 4 sheets"

  tab.click("Copy a link")
  (_, query) = (tab.copied() else "").cut('?')
  tab.close()
  friend = open_page("/?{query else ""}")
  wait(400ms)
  expect painted_roof(friend, acorn_grid) == "o#o...... .#......." + " .........".repeat(6)
}

test "a quick stroke along a row paints all of it" {
  tab = open_studio()
  drag_over(tab, acorn_grid, [63, 67, 71])
  expect terms(tab) == "3 laps of the roof · 9 sheets"
}

test "a color that the route can't give is refused, with the reason" {
  set_time_limit(120s)
  tab = open_studio()
  tab.type("Roof", "The Herring's roof, 11 by 6")
  tab.click("brown")
  drag_over(tab, herring_grid, [26, 27])
  expect terms(tab) == "4 laps of the roof · 1 sheet"
  expect tab.is_visible("The roofer never passes that panel at a time that would leave it brown.")

  // He passes these two torrent panels before year 64, and next after year 82.
  wait(400ms)
  crosses = read_roof(tab, herring_grid, (0.5, 0.6), color => if color.r > 160 { "x" } else { "." })
  expect crosses == "........... .....x..... .....x....." + " ...........".repeat(3)
}

test "Undo brings a cleared design back to its own roof" {
  tab = open_studio()
  drag_over(tab, acorn_grid, [71])
  tab.click("Clear")
  expect terms(tab) == "3 laps of the roof · 0 sheets"
  tab.type("Roof", "The Heart's roof, 9 by 6")
  wait(400ms)
  tab.click("Undo")
  expect terms(tab) == "4 laps of the roof · 0 sheets"
  tab.type("Roof", "The Acorn's roof, 9 by 8")
  expect terms(tab) == "3 laps of the roof · 1 sheet"
}

test "Undo keeps what has been painted since Clear, in this tab or in another" {
  set_time_limit(180s)
  tab = open_studio()
  painter = if each(false, true) { open_studio() } else { tab }
  drag_over(tab, acorn_grid, [0, 1])
  tab.click("Clear")
  wait(400ms)
  painter.click("brown")
  drag_over(painter, acorn_grid, [1, 2, 3])
  wait(400ms)
  tab.click("Undo")
  wait(400ms)
  expect painted_roof(tab, acorn_grid) == "o###....." + " .........".repeat(7)
}

test "a design can be painted from the keyboard, and then played" {
  tab = open_studio()
  tab.focus(css("canvas"))
  for key in ["left", "up", "down", "right", "right", "space"] { tab.press(key) }
  tab.click("Send it to the council")
  expect terms(tab) == "3 laps of the roof · 1 sheet and 5 spares"
  tab.click("Begin the century")
  expect tab.count(css("#wanted rect.bright[x='2'][y='1']")) == 1
}
