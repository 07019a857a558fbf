import test_tabs {
  BoundingBox, BrowserTab, TestColor, css, open_blank_tab, open_tab, becomes_true, wait,
}

// Where a point of a panel is on the canvas. `across` and `down` are fractions of the panel.
pub fn spot(
  canvas: BoundingBox,
  grid: (Int, Int),
  panel: Int,
  across: F64,
  down: F64,
) -> (F64, F64) {
  (columns, rows) = grid
  scale = min(canvas.width / 760.0, canvas.height / 720.0)
  roof_width = min(432.0 / F64(rows) * F64(columns), 650.0)
  x = ((F64(panel % columns) + across) / F64(columns) - 0.5) * roof_width
  y = 190.0 + (F64(panel / columns) + down) / F64(rows) * 384.0
  (canvas.width / 2.0 + x * scale, canvas.height - (720.0 - y) * scale)
}

// The roof as the canvas shows it, a row at a time: `o` is bright, `#` is brown and `.` is green.
pub fn painted_roof(tab: BrowserTab, grid: (Int, Int)) -> Text {
  read_roof(tab, grid, (0.88, 0.9), shade_mark)
}

// Turns the color at the same point of each panel into a mark.
pub fn read_roof(
  tab: BrowserTab,
  grid: (Int, Int),
  point: (F64, F64),
  mark_for: fn(TestColor) -> Text,
) -> Text {
  canvas = tab.bounding_box(css("canvas"))
  var marks = ""
  for panel in 0..grid.0 * grid.1 {
    if panel > 0 and panel % grid.0 == 0 { marks += " " }
    (x, y) = spot(canvas, grid, panel, point.0, point.1)
    marks += mark_for(tab.color_at(css("canvas"), x, y))
  }

  marks
}

pub fn shade_mark(color: TestColor) -> Text {
  if color.g > color.r + 20 { "." } else if color.r > 150 { "o" } else { "#" }
}

// The columns and rows of each roof.
pub const acorn_grid = (9, 8)
pub const herring_grid = (11, 6)
pub const umbrella_grid = (11, 8)

pub const acorn = "....#.... ..#####.. .#######. .#######. ..ooooo.. ..ooooo.. ...ooo... ....o...."

// Few frames make a long wait quick.
pub fn open_page(address: Str = "/") -> BrowserTab {
  tab = open_tab(address)
  tab.set_frame_rate(5)
  tab
}

// The page for someone who prefers less motion.
pub fn open_still_page(address: Str = "/") -> BrowserTab {
  tab = open_blank_tab()
  tab.set_reduced_motion(true)
  tab.visit(address)
  tab.set_frame_rate(5)
  tab
}

pub fn open_phone(width: Int, height: Int) -> BrowserTab {
  tab = open_blank_tab()
  tab.add_touch_screen()
  tab.resize(width, height)
  tab.visit("/")
  tab.set_frame_rate(5)
  tab
}

pub fn figures(tab: BrowserTab) -> List<Text> { tab.texts(css(".figures dt + dd")) }

pub fn remark(tab: BrowserTab) -> Text { tab.texts(css(".remark")).join("") }

// The line at the foot of the letter or the verdict.
pub fn terms(tab: BrowserTab) -> Text {
  expect tab.count(css(".terms")) == 1
  tab.texts(css(".terms"))[0]
}

pub fn begin_paused(tab: BrowserTab) {
  tab.click("Begin the century")
  tab.press("p")
}

pub fn take_steps(tab: BrowserTab, count: Int) {
  for _ in 0..count { tab.press("right") }
}

// Takes a paused century from one step to another, with a press at each step that's in a run. Both
// ends are included.
pub fn walk_and_press(tab: BrowserTab, runs: [(Int, Int)], from: Int, to: Int) {
  for step in from..=to {
    if step > from { tab.press("right") }
    if runs.any(run => run.0 <= step <= run.1) { tab.press("space") }
  }
}

// The runs of steps at which the acorn's panels are due. A lap is 80 steps: 8 on the ladder, and
// then 9 for each row. The sheltered browns are on the first lap, the open browns on the second,
// and the brights on the third.
pub const acorn_runs: List<(Int, Int)> = [
  (12, 12), (21, 23), (27, 29), (41, 42),
  (99, 100), (110, 113), (116, 120),
  (206, 210), (215, 219), (225, 227), (235, 235),
]

// The miniature inside the element that `selector` finds, in the same marks as `painted_roof`.
pub fn miniature(tab: BrowserTab, selector: Str, grid: (Int, Int)) -> Text {
  List
    .filled_by(
      grid.1,
      row => List
        .filled_by(grid.0, column => {
          shade = tab.attribute(css("{selector} rect[x='{column}'][y='{row}']"), "class")
          if shade == "bright" { "o" } else if shade == "brown" { "#" } else { "." }
        })
        .join(""),
    )
    .join(" ")
}

pub fn hurry_to_the_end(tab: BrowserTab) {
  tab.click("Resume")
  hurry(tab)
}

// Unlike a click on Resume, this leaves the focus and the scroll where they are.
pub fn finish_by_keys(tab: BrowserTab) {
  tab.press("p")
  hurry(tab)
}

fn hurry(tab: BrowserTab) {
  tab.key_down("right")
  expect becomes_true(30s, () => tab.is_visible("Anniversary"))
  tab.key_up("right")
}

pub fn point_at_panel(tab: BrowserTab, grid: (Int, Int), panel: Int) {
  (x, y) = spot(tab.bounding_box(css("canvas")), grid, panel, 0.5, 0.5)
  tab.point_at(css("canvas"), x, y)
}

// Rows and columns are counted from 1.
pub fn press_panel(tab: BrowserTab, grid: (Int, Int), row: Int, column: Int) {
  point_at_panel(tab, grid, (row - 1) * grid.0 + column - 1)
  tab.pointer_down()
  tab.pointer_up()
}

// `button` is Left, Right or Remove.
pub fn change_baffle(tab: BrowserTab, grid: (Int, Int), row: Int, column: Int, button: Str) {
  press_panel(tab, grid, row, column)
  tab.click(button)
}

// The panels that have such a color at this point, as (row, column).
pub fn panels_with(
  tab: BrowserTab,
  grid: (Int, Int),
  point: (F64, F64),
  is_wanted: fn(TestColor) -> Bool,
) -> List<(Int, Int)> {
  canvas = tab.bounding_box(css("canvas"))
  List.filled_by(grid.0 * grid.1, panel => panel).filter_map(panel => {
    (x, y) = spot(canvas, grid, panel, point.0, point.1)
    is_found = is_wanted(tab.color_at(css("canvas"), x, y))
    if is_found { some((panel / grid.0 + 1, panel % grid.0 + 1)) } else { none }
  })
}

pub fn is_cross(color: TestColor) -> Bool { 170 <= color.r <= 190 and color.g < 60 }

// A cross is in the middle of its panel, except beside a letter, where it's in the tag's corner.
pub fn drawn_crosses(tab: BrowserTab, grid: (Int, Int)) -> List<(Int, Int)> {
  wait(400ms)
  point = if tab.count(css(".stage.planning")) > 0 { (0.78, 0.08) } else { (0.5, 0.6) }
  panels_with(tab, grid, point, is_cross)
}

// One drop covers the first of these points, two drops cover two of them, and three cover all.
pub fn drawn_drops(tab: BrowserTab, grid: (Int, Int), panel: Int) -> Int {
  [0.53, 0.605, 0.66].count(across => {
    (x, y) = spot(tab.bounding_box(css("canvas")), grid, panel, across, 0.53)
    color = tab.color_at(css("canvas"), x, y)
    color.b > color.r
  })
}

// The panels whose baffles are drawn pointing left, and then right. It finds the arrows' heads.
pub fn drawn_baffles(tab: BrowserTab, grid: (Int, Int)) -> List<List<(Int, Int)>> {
  wait(400ms)
  [0.26, 0.74].map(across => panels_with(tab, grid, (across, 0.99), color => {
    color.r > 250 and color.b > 250
  }))
}

pub fn crosses_counted(tab: BrowserTab) -> Text { tab.texts(css(".reach[role=status]")).join("") }

pub fn baffles_left(tab: BrowserTab) -> Text { tab.texts(css(".stock span")).join("") }

pub fn refusal(tab: BrowserTab) -> Text { tab.texts(css(".refusal[role=status]")).join("") }
