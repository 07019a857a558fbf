import test_tabs { BoundingBox, BrowserTab, TestColor, css, open_blank_tab, open_tab, becomes_true }

// Where a point of a panel is on the canvas. `across` and `down` are fractions of the panel.
pub fn spot(
  canvas: BoundingBox,
  grid: (Int, Int),
  panel: Int,
  across: F64,
  down: F64,
) -> (F64, F64) {
  (columns, rows) = grid
  scale = min(canvas.width / 760.0, canvas.height / 720.0)
  roof_width = min(432.0 / F64(rows) * F64(columns), 650.0)
  x = ((F64(panel % columns) + across) / F64(columns) - 0.5) * roof_width
  y = 190.0 + (F64(panel / columns) + down) / F64(rows) * 384.0
  (canvas.width / 2.0 + x * scale, canvas.height - (720.0 - y) * scale)
}

// The roof as the canvas shows it, a row at a time: `o` is bright, `#` is brown and `.` is green.
pub fn painted_roof(tab: BrowserTab, grid: (Int, Int)) -> Text {
  read_roof(tab, grid, (0.88, 0.9), shade_mark)
}

// Turns the color at the same point of each panel into a mark.
pub fn read_roof(
  tab: BrowserTab,
  grid: (Int, Int),
  point: (F64, F64),
  mark_for: fn(TestColor) -> Text,
) -> Text {
  canvas = tab.bounding_box(css("canvas"))
  var marks = ""
  for panel in 0..grid.0 * grid.1 {
    if panel > 0 and panel % grid.0 == 0 { marks += " " }
    (x, y) = spot(canvas, grid, panel, point.0, point.1)
    marks += mark_for(tab.color_at(css("canvas"), x, y))
  }

  marks
}

pub fn shade_mark(color: TestColor) -> Text {
  if color.g > color.r + 20 { "." } else if color.r > 150 { "o" } else { "#" }
}

pub const acorn_grid = (9, 8)
pub const acorn = "....#.... ..#####.. .#######. .#######. ..ooooo.. ..ooooo.. ...ooo... ....o...."

// Few frames make a long wait quick.
pub fn open_page(address: Str = "/") -> BrowserTab {
  tab = open_tab(address)
  tab.set_frame_rate(5)
  tab
}

// The page for someone who prefers less motion.
pub fn open_still_page(address: Str = "/") -> BrowserTab {
  tab = open_blank_tab()
  tab.set_reduced_motion(true)
  tab.visit(address)
  tab.set_frame_rate(5)
  tab
}

pub fn figures(tab: BrowserTab) -> List<Text> { tab.texts(css(".figures dt + dd")) }

pub fn begin_paused(tab: BrowserTab) {
  tab.click("Begin the century")
  tab.press("p")
}

pub fn take_steps(tab: BrowserTab, count: Int) {
  for _ in 0..count { tab.press("right") }
}

// The miniature inside the element that `selector` finds, in the same marks as `painted_roof`.
pub fn miniature(tab: BrowserTab, selector: Str, grid: (Int, Int)) -> Text {
  List
    .filled_by(
      grid.1,
      row => List
        .filled_by(grid.0, column => {
          shade = tab.attribute(css("{selector} rect[x='{column}'][y='{row}']"), "class")
          if shade == "bright" { "o" } else if shade == "brown" { "#" } else { "." }
        })
        .join(""),
    )
    .join(" ")
}

pub fn hurry_to_the_end(tab: BrowserTab) {
  tab.click("Resume")
  hurry(tab)
}

// Unlike a click on Resume, this leaves the focus and the scroll where they are.
pub fn finish_by_keys(tab: BrowserTab) {
  tab.press("p")
  hurry(tab)
}

fn hurry(tab: BrowserTab) {
  tab.key_down("right")
  expect becomes_true(30s, () => tab.is_visible("Anniversary"))
  tab.key_up("right")
}
