import test_tabs { BrowserTab, css, wait }
import ./helpers {
  acorn_grid, acorn_runs, begin_paused, figures, open_page, open_phone, painted_roof, press_panel,
  remark, take_steps, terms, walk_and_press,
}
import ./words

with test_tabs

type Pointer = mouse | finger

fn open_for(pointer: Pointer, width: Int, height: Int) -> BrowserTab {
  if pointer == :finger { return open_phone(width, height) }
  tab = open_page()
  tab.resize(width, height)
  tab
}

fn middle_of(tab: BrowserTab, target: Str) -> (F64, F64) {
  box = tab.bounding_box(target)
  (box.x + box.width / 2.0, box.y + box.height / 2.0)
}

// Presses a point of the window. The test fails unless `target` is what's there.
fn press_on(tab: BrowserTab, pointer: Pointer, target: Str, point: (F64, F64)) {
  box = tab.bounding_box(target)
  (x, y) = (point.0 - box.x, point.1 - box.y)
  if pointer == :finger {
    tab.finger_down(target, x, y)
    tab.finger_up()
  } else {
    tab.point_at(target, x, y)
    tab.pointer_down()
    tab.pointer_up()
  }
}

fn press_twice(tab: BrowserTab, pointer: Pointer, button: Str, underneath: Str) {
  point = middle_of(tab, button)
  press_on(tab, pointer, button, point)
  wait(150ms)
  press_on(tab, pointer, underneath, point)
}

fn lay_the_stalk(tab: BrowserTab) {
  begin_paused(tab)
  take_steps(tab, 12)
  tab.press("space")
}

test "a double click or tap on Keep working lays no sheet" {
  set_time_limit(180s)
  (pointer, width, height, way_out) =
    each((Pointer.mouse, 1280, 800, "Start over"), (Pointer.finger, 390, 750, "The Heart"))
  tab = open_for(pointer, width, height)
  lay_the_stalk(tab)
  take_steps(tab, 80)
  tab.click(way_out)
  press_twice(tab, pointer, "Keep working", css("canvas"))
  wait(1s)
  expect figures(tab) == ["38", "2 of 3", "38"] and tab.is_visible("Resume")
  expect remark(tab) == "Well timed. That will be brown in year 100."
}

test "a double click on Keep working doesn't spoil a perfect acorn" {
  set_time_limit(6m)
  tab = open_page()
  begin_paused(tab)
  walk_and_press(tab, acorn_runs, 0, 92)
  tab.click("Start over")
  tab.double_click("Keep working")
  walk_and_press(tab, acorn_runs, 92, 240)
  expect terms(tab) == "72 of 72 panels right · 34 sheets used"
}

fn draft(tab: BrowserTab) -> List<Text> {
  wait(400ms)
  painted_roof(tab, acorn_grid).words().list().map(row => Text(row))
}

test "a double click or tap on Abandon paints nothing, and a press a second later does" {
  set_time_limit(5m)
  (pointer, width, height) = each((Pointer.mouse, 1920, 1080), (Pointer.finger, 820, 1180))
  tab = open_for(pointer, width, height)
  tab.store(
    :local,
    "copper.drafts",
    `{"codes":{"acorn":"acorn-` + "2".repeat(27) + "1".repeat(18) + "2".repeat(27) + `"}}`,
  )
  saved = tab.stored(:local, "copper.drafts")
  lay_the_stalk(tab)
  tab.click("Draw your own")
  press_twice(tab, pointer, "Abandon", css("canvas"))
  expect tab.stored(:local, "copper.drafts") == saved
  expect draft(tab) == List.filled_by(8, row => (if row is 3 | 4 { "#" } else { "." }).repeat(9))
  wait(450ms)
  press_panel(tab, acorn_grid, 4, 9)
  expect draft(tab)[3] == "########o"
}

test "a double click on Abandon starts over with the opening advice" {
  set_time_limit(120s)
  tab = open_page()
  lay_the_stalk(tab)
  tab.click("Start over")
  tab.double_click("Abandon")
  expect (figures(tab)[2], remark(tab)) == ("39", words.first_advice)
}

// In a window of this size, `button` has `underneath` in its place once it has been pressed.
data Trap { size: (Int, Int), way_there: Text, button: Text, underneath: Text }

fn trap(size: (Int, Int), way_there: Str, button: Str, underneath: Str) -> Trap {
  Trap { size, way_there, button, underneath }
}

const traps: List<Trap> = [
  trap((390, 750), "The Heart", "Keep working", css("canvas")),
  trap((390, 960), "The Heart", "Keep working", "Replace panel"),
  trap((390, 1190), "The Heart", "Keep working", "Resume"),
  trap((390, 600), "Draw your own", "Abandon", css("canvas")),
  trap((390, 600), "The Pail", "Abandon", css("canvas")),
  trap((820, 1770), "The Heart", "Abandon", "Year of the time lapse"),
  trap((820, 2220), "Draw your own", "Abandon", "Roof"),
  trap((568, 320), "Clear", "Undo", css("canvas")),
  trap((390, 400), "The Acorn", "Begin the century", css("canvas")),
  trap((667, 240), "The Acorn", "Begin the century", "Replace panel"),
]

fn set_trap(tab: BrowserTab, way_there: Str) {
  match way_there {
    "Clear" => {
      tab.click("Draw your own")
      tab.press_in(css("canvas"), "space")
      tab.click("Clear")
      tab.hover("Sound")
    }
    "The Acorn" => {
      tab.focus("Foreman's hints")
      tab.scroll_by("Foreman's hints", 0.0, middle_of(tab, "Begin the century").1 - 100.0)
    }
    else => {
      lay_the_stalk(tab)
      take_steps(tab, 1)
      tab.click(way_there)
    }
  }
}

// All that a press could change.
fn state(tab: BrowserTab, underneath: Str) -> (Text, Text?, Bool) {
  (tab.screen(), tab.stored(:local, "copper.drafts"), tab.is_focused(underneath))
}

test "a double press on a button that goes away does just what one does, whatever is underneath" {
  set_time_limit(10m)
  Trap { size, way_there, button, underneath } = traps[each(0..traps.size)]
  (pointer, gap, drift) = each((Pointer.mouse, 100ms, 0.0), (Pointer.finger, 450ms, 25.0))
  tab = open_phone(size.0, size.1)
  set_trap(tab, way_there)
  (x, y) = middle_of(tab, button)
  press_on(tab, pointer, button, (x, y))
  wait(gap)
  after_one = state(tab, underneath)
  press_on(tab, pointer, underneath, (x - drift, y))
  expect state(tab, underneath) == after_one
}

test "quick presses during play all count" {
  set_time_limit(180s)
  (pointer, target) = (each(Pointer.mouse, Pointer.finger), each(css("canvas"), "Replace panel"))
  tab = open_page()
  begin_paused(tab)
  take_steps(tab, 12)
  point = middle_of(tab, target)
  press_on(tab, pointer, target, point)
  take_steps(tab, 1)
  wait(150ms)
  press_on(tab, pointer, target, point)
  expect figures(tab)[2] == "37"
}

test "a press after an answer counts if it's too late or too far to double it, or follows a key" {
  set_time_limit(5m)
  (gap, drift, has_key, sheets) = each(
    (490ms, 39.0, false, "38"),
    (510ms, 0.0, false, "37"),
    (100ms, 41.0, false, "37"),
    (100ms, 0.0, true, "37"),
  )
  tab = open_page()
  lay_the_stalk(tab)
  take_steps(tab, 1)
  tab.click("Start over")
  (x, y) = middle_of(tab, "Keep working")
  tab.click("Keep working")
  if has_key { take_steps(tab, 1) }
  wait(gap)
  press_on(tab, :mouse, css("canvas"), (x, y + drift))
  expect figures(tab)[2] == sheets
}

test "just after Keep working, Space replaces the panel underfoot" {
  set_time_limit(120s)
  tab = open_page()
  lay_the_stalk(tab)
  take_steps(tab, 1)
  tab.click("Start over")
  tab.click("Keep working")
  tab.press("space")
  expect figures(tab)[2] == "37"
}
