import test_tabs { BrowserTab, css, wait }
import ../helpers {
  acorn_grid, begin_paused, drawn_crosses, drawn_drops, figures, herring_grid, hurry_to_the_end,
  is_cross, open_page, painted_roof, press_panel, read_roof, take_steps,
}

with test_tabs

fn starred(tab: BrowserTab) -> List<Text> {
  wait(1s)
  is_gold = read_roof(tab, acorn_grid, (0.84, 0.5), color => if color.g > 220 and color.b < 120 {
    "*"
  } else {
    "."
  })

  is_gold.words().list().map(row => Text(row))
}

test "the foreman stars the sheltered browns on the first lap, until they're done or passed" {
  set_time_limit(120s)
  tab = open_page()
  begin_paused(tab)
  expect starred(tab)[..5] == ["....*....", "..***....", ".***.....", ".**......", "........."]
  take_steps(tab, 12)
  tab.press("space")
  take_steps(tab, 13)
  expect starred(tab)[..4] == [".........", ".........", ".***.....", ".**......"]
}

test "hints that are turned off stay off" {
  set_time_limit(120s)
  tab = open_page()
  tab.click("Foreman's hints")
  tab.reload()
  begin_paused(tab)
  expect starred(tab).all(row => row == ".........")
}

test "the tags spell out the design, and a panel that was missed gets a cross" {
  set_time_limit(120s)
  tab = open_page()
  begin_paused(tab)
  take_steps(tab, 16)
  wait(1s)
  tags = read_roof(tab, acorn_grid, (0.5, 0.65), color => match (color.r, color.g) {
    (240..=255, _) => "o"
    _ if is_cross(color) => "x"
    (_, 0..=80) => "#"
    else => "."
  })

  expect tags == "....x.... ..#####.. .#######. .#######. ..ooooo.. ..ooooo.. ...ooo... ....o...."
}

test "the streams and the shadows are drawn where the herring's roof has them" {
  set_time_limit(120s)
  tab = open_page()
  tab.click("The Herring")
  begin_paused(tab)
  wait(400ms)
  left_stream =
    read_roof(tab, herring_grid, (0.4, 0.13), color => if color.b > color.g { "|" } else { "." })
  expect left_stream == "....|......" + " .....|.....".repeat(5)
  shadows =
    read_roof(tab, herring_grid, (0.88, 0.9), color => if color.g < 132 { "s" } else { "." })
  expect shadows == "sss......ss sss......ss ss........s s.......... ........... ..........."
}

test "the roofer stands on the panel that a press replaces" {
  set_time_limit(120s)
  tab = open_page()
  begin_paused(tab)
  take_steps(tab, 18)
  tab.press("space")
  wait(1s)

  // His overalls reach into the panel above his own.
  overalls =
    read_roof(tab, acorn_grid, (0.5, 0.95), color => if color.b > color.g + 40 { "R" } else { "." })
  expect overalls == ".......R." + " .........".repeat(7)
  expect painted_roof(tab, acorn_grid) == "......... .......o." + " .........".repeat(6)
}

test "a tag has a drop for each measure of water" {
  tab = open_page()
  tab.click("The Herring")
  begin_paused(tab)
  wait(400ms)
  expect [33, 34, 4, 38].map(panel => drawn_drops(tab, herring_grid, panel)) == [0, 1, 2, 3]
}

test "once the copper has run out, a panel that was due has a cross, and a press lays nothing" {
  set_time_limit(180s)
  tab = open_page("/?design=acorn-{"2".repeat(27)}1{"2".repeat(44)}")
  begin_paused(tab)
  expect starred(tab)[3] == "*........"
  take_steps(tab, 13)
  for _ in 0..7 {
    tab.press("space")
    take_steps(tab, 1)
  }

  expect tab.is_visible("You're out of copper.") and figures(tab)[2] == "0"
  expect starred(tab).all(row => row == ".........")
  expect drawn_crosses(tab, acorn_grid) == [(4, 1)]
  expect painted_roof(tab, acorn_grid) == ".....oooo .......oo" + " .........".repeat(6)
}

test "a press on the picture changes nothing beside the acorn's letter, or after its century" {
  set_time_limit(180s)
  tab = open_page()
  tab.click("Draw your own")
  press_panel(tab, acorn_grid, 1, 5)
  drafts = tab.stored(:local, "copper.drafts")
  expect drafts == `{"codes":{"acorn":"acorn-22220` + "2".repeat(67) + `"}}`
  tab.click("The Acorn")
  wait(1s)
  press_panel(tab, acorn_grid, 4, 4)
  expect tab.is_visible("Begin the century") and tab.stored(:local, "copper.drafts") == drafts

  begin_paused(tab)
  hurry_to_the_end(tab)
  verdict = (tab.texts(css(".letter")), tab.stored(:local, "copper.verdicts"))
  press_panel(tab, acorn_grid, 4, 4)
  expect (tab.texts(css(".letter")), tab.stored(:local, "copper.verdicts")) == verdict
  expect tab.is_visible("A puzzling roof") and tab.stored(:local, "copper.drafts") == drafts
}
