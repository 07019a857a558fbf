import test_tabs { css, open_tab, wait }
import ./helpers {
  acorn, acorn_grid, begin_paused, figures, finish_by_keys, open_page, open_phone, painted_roof,
  remark, terms,
}

with test_tabs

test "the page opens on the roof as the town hopes to see it" {
  tab = open_tab("/")
  wait(100ms)
  expect painted_roof(tab, acorn_grid) == acorn
}

test "a first century begins as README.md says" {
  set_time_limit(120s)
  tab = open_page()
  expect terms(tab) == "3 laps of the roof · 34 sheets and 5 spares"
  tab.click("Begin the century")
  wait(6s)
  expect figures(tab) == ["5", "1 of 3", "39"]
  expect remark(tab) == "This panel is due. Press Space, or the roof, to replace it."
  tab.press("space")
  expect remark(tab) == "Well timed. That will be brown in year 100." and figures(tab)[2] == "38"
}

test "a link opens on its own design" {
  tab = open_page("/?design=heart-012{"2".repeat(50)}1")
  wait(400ms)
  expect tab.is_visible("A Citizen's Design")
  expect painted_roof(tab, (9, 6)) == "o#......." + " .........".repeat(4) + " ........#"
}

test "a broken link says so, and opens on the acorn" {
  tab = open_page("/?design=heart-012")
  expect tab.is_visible("That link doesn't hold a design that the roofer can make.")
  expect tab.texts(css("h2")) == ["The Acorn"]
}

test "a link to a plain green roof says so, and opens on the acorn" {
  tab = open_page("/?design=acorn-{"2".repeat(72)}")
  expect tab.texts(css("h2")) == ["The Acorn"]
  expect tab.is_visible("That link holds a plain green roof, so there's nothing to make.")
}

test "a link with just one panel to change is accepted" {
  tab = open_page("/?design=acorn-1{"2".repeat(71)}")
  expect tab.texts(css("h2")) == ["A Citizen's Design"]
  expect terms(tab) == "3 laps of the roof · 1 sheet and 5 spares"
}

test "on a phone, nothing spills sideways, and the roof and the hammer are both in view" {
  (width, height) = each((340, 600), (800, 360))
  tab = open_page()
  tab.resize(width, height)
  expect not tab.overflows_horizontally(css("html"))
  tab.click("Begin the century")
  wait(1s)
  expect not tab.overflows_horizontally(css("html, aside"))
  hammer = tab.bounding_box("Replace panel")
  expect tab.bounding_box(css("canvas")).y >= -1.0 and hammer.y + hammer.height <= F64(height)
}

test "on the smallest phones, no screen has a control that's squeezed or cut off" {
  set_time_limit(8m)
  (width, height) = each((320, 750), (667, 375))
  tab = open_phone(width, height)
  for way in ["The Acorn", "Begin the century", "finish", "The Owl", "Draw your own", "baffles"] {
    match way {
      "finish" => {
        tab.press("p")
        finish_by_keys(tab)
      }
      "baffles" => tab.type("Roof", "The Owl's roof, 13 by 8")
      button => tab.click(button)
    }

    expect (way, tab.overflows_horizontally(css("html, aside, aside button"))) == (way, false)
    controls = tab.bounding_boxes(css("button, input, select"))
    misfits = controls.filter(box => box.width < 24.0 or box.x + box.width > F64(width))
    expect (way, misfits) == (way, [])
  }
}

test "on a phone that's on its side, the hammer is in view after Start over" {
  tab = open_page()
  tab.resize(800, 360)
  tab.click("Begin the century")
  tab.click("Start over")
  wait(1s)
  expect tab.bounding_box("Replace panel").y >= 0.0
}

test "each screen opens with its side panel at the top, however far the last was scrolled" {
  set_time_limit(180s)
  tab = open_page()
  tab.resize(800, 320)
  (is_working, way_on) = each(
    (false, "Begin the century"),
    (false, "The Fox"),
    (true, "The Fox"),
    (true, "Draw your own"),
    (true, "finish"),
  )
  if is_working { begin_paused(tab) }
  tab.click("Foreman's hints")
  (panel, first_part) = (css("aside"), css("aside > :first-child"))
  expect tab.bounding_box(first_part).y < tab.bounding_box(panel).y

  if way_on == "finish" { finish_by_keys(tab) } else { tab.click(way_on) }
  wait(1s)
  expect tab.bounding_box(first_part).y == tab.bounding_box(panel).y
}

test "pressing things at random breaks nothing" {
  set_time_limit(180s)
  open_page().run_random_steps(40)
}

test "pressing at random among the baffles breaks nothing, beside a letter or in the studio" {
  set_time_limit(180s)
  tab = open_page()
  if each(true, false) {
    tab.click("The Owl")
  } else {
    tab.click("Draw your own")
    tab.type("Roof", "The Owl's roof, 13 by 8")
  }

  tab.run_random_steps(40)
}

test "every toast is inside the narrowest window, with its buttons" {
  set_time_limit(120s)
  tab = open_page()
  tab.resize(320, 750)
  match each("broken", "green", "Copy a link", "Clear") {
    "broken" => tab.visit("/?design=heart-012")
    "green" => tab.visit("/?design=acorn-{"2".repeat(72)}")
    button => {
      tab.click("Draw your own")
      tab.press_in(css("canvas"), "space")
      tab.click(button)
    }
  }

  expect tab.bounding_boxes(css(".toast, .toast button"))
    .all(box => { box.x >= 0.0 and box.x + box.width <= 320.0 })
}
