import test_tabs { BrowserTab, wait }
import ../helpers { acorn_grid, begin_paused, open_page, read_roof, take_steps }

with test_tabs

fn starred(tab: BrowserTab) -> List<Text> {
  wait(1s)
  is_gold = read_roof(tab, acorn_grid, (0.84, 0.5), color => if color.g > 220 and color.b < 120 {
    "*"
  } else {
    "."
  })

  is_gold.words().list().map(row => Text(row))
}

test "the foreman stars the sheltered browns on the first lap, until they're done or passed" {
  set_time_limit(120s)
  tab = open_page()
  begin_paused(tab)
  expect starred(tab)[..5] == ["....*....", "..***....", ".***.....", ".**......", "........."]
  take_steps(tab, 12)
  tab.press("space")
  take_steps(tab, 13)
  expect starred(tab)[..4] == [".........", ".........", ".***.....", ".**......"]
}

test "hints that are turned off stay off" {
  set_time_limit(120s)
  tab = open_page()
  tab.click("Foreman's hints")
  tab.reload()
  begin_paused(tab)
  expect starred(tab).all(row => row == ".........")
}

test "the tags spell out the design, and a panel that was missed gets a cross" {
  set_time_limit(120s)
  tab = open_page()
  begin_paused(tab)
  take_steps(tab, 16)
  wait(1s)
  tags = read_roof(tab, acorn_grid, (0.5, 0.65), color => match (color.r, color.g) {
    (240..=255, _) => "o"
    (170..=190, 0..=60) => "x"
    (_, 0..=80) => "#"
    else => "."
  })

  expect tags == "....x.... ..#####.. .#######. .#######. ..ooooo.. ..ooooo.. ...ooo... ....o...."
}
