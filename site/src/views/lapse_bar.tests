import test_tabs { BrowserTab, TestColor, becomes_true, css, wait }
import ../helpers {
  acorn_grid, begin_paused, hurry_to_the_end, open_page, open_phone, open_still_page, painted_roof,
  spot, take_steps,
}

with test_tabs

fn shown_year(tab: BrowserTab) -> Text { tab.texts(css(".lapse .year")).join("") }

fn top_row_in(tab: BrowserTab, year: Int) -> Text {
  tab.type("Year of the time lapse", "{year}")
  wait(400ms)
  expect shown_year(tab) == "Year {year}"
  painted_roof(tab, acorn_grid).first_bytes(9)
}

test "the time lapse replays the player's own work, which ripens and then fades to green" {
  set_time_limit(120s)
  tab = open_page()
  begin_paused(tab)

  // Both sheets are laid in year 5, one under the oak and one in the open.
  take_steps(tab, 12)
  tab.press("space")
  take_steps(tab, 1)
  tab.press("space")
  hurry_to_the_end(tab)
  expect tab.is_visible("Pause the time lapse")
  expect top_row_in(tab, 4) == "........."
  expect top_row_in(tab, 6) == "....oo..."
  expect top_row_in(tab, 50) == "....o#..."
  expect top_row_in(tab, 100) == "....#...."
  expect top_row_in(tab, 250) == "........."
}

// The colors along the top of the acorn's stalk, where its streaks are widest.
fn stalk_in(tab: BrowserTab, year: Int) -> List<TestColor> {
  tab.type("Year of the time lapse", "{year}")
  wait(400ms)
  canvas = tab.bounding_box(css("canvas"))
  List.filled_by(8, point => {
    (x, y) = spot(canvas, acorn_grid, 4, 0.15 + 0.1 * F64(point), 0.15)
    tab.color_at(css("canvas"), x, y)
  })
}

// The stalk is laid as year 5 begins, so it starts to turn brown in year 77 and green in year 149.
// No rain is drawn in any of these years.
test "a panel doesn't flash newer on the canvas as it turns" {
  set_time_limit(120s)
  tab = open_page()
  browning = [6, 40, 76, 77, 85, 148].map(year => stalk_in(tab, year).sum(color => color.r))
  expect browning == browning.sorted().reversed()
  greening = [85, 148, 149, 150, 151, 152, 153].map(
    year => stalk_in(tab, year).sum(color => color.g - color.r)
  )
  expect greening == greening.sorted()
  expect greening[0] < 0 < greening[6]
}

test "the opening time lapse goes round again, and Anniversary holds it at year 100" {
  set_time_limit(120s)
  tab = open_page()
  expect becomes_true(20s, () => shown_year(tab) == "Year 0")
  tab.click("Anniversary")
  wait(6s)
  expect shown_year(tab) == "Year 100" and tab.is_visible("Play the time lapse")
}

test "the opening time lapse waits to be played, for someone who prefers less motion" {
  tab = open_still_page()
  expect tab.is_visible("Play the time lapse")
}

test "with less motion, the finished century opens paused on the player's picture" {
  set_time_limit(180s)
  tab = open_still_page()
  begin_paused(tab)
  take_steps(tab, 12)
  tab.press("space")
  hurry_to_the_end(tab)
  for time in [400ms, 10s] {
    wait(time)
    expect shown_year(tab) == "Year 100" and tab.is_visible("Play the time lapse")
    expect painted_roof(tab, acorn_grid) == "....#...." + " .........".repeat(7)
  }

  // It lingers for five seconds first, as it does after any pause at the anniversary.
  tab.click("Play the time lapse")
  expect becomes_true(7s, () => shown_year(tab) == "Year 101")
  expect top_row_in(tab, 6) == "....o...."
}

test "however a time lapse is reached, it plays by itself unless less motion is preferred" {
  set_time_limit(5m)
  is_still = each(true, false)
  address = "/?design=acorn-1{"2".repeat(71)}"
  tab = if is_still { open_still_page(address) } else { open_page(address) }
  for way in [
    "link",
    "studio",
    "The Acorn",
    "finish",
    "Next: The Heart",
    "finish",
    "Try this roof again",
  ] {
    match way {
      "link" => expect tab.is_visible("A Citizen's Design")
      "studio" => {
        tab.click("Draw your own")
        tab.press_in(css("canvas"), "space")
        tab.click("Send it to the council")
      }
      "finish" => {
        begin_paused(tab)
        hurry_to_the_end(tab)
      }
      button => tab.click(button)
    }

    expect (way, tab.is_visible("Pause the time lapse")) == (way, not is_still)
    expect shown_year(tab) == if way == "finish" and not is_still { "Year 0" } else { "Year 100" }

    // The next one mustn't take after this one.
    tab.click(if is_still { "Play the time lapse" } else { "Pause the time lapse" })
  }
}

const slider = "Year of the time lapse"

// The slider is wide enough, and is in the window together with the rest of its bar.
fn expect_room_for_the_lapse(tab: BrowserTab, width: Int, height: Int) {
  expect (width, height, tab.bounding_box(slider).width >= 200.0) == (width, height, true)
  expect not tab.overflows_horizontally(css("html, .lapse, .year"))
  tab.hover(slider)
  tab.hover("Anniversary")
  parts = tab.bounding_boxes(css(".lapse > *"))
  expect parts.size == 4
  for at, part in parts {
    expect part.x >= 0.0 and part.x + part.width <= F64(width)
    expect part.y >= 0.0 and (part.y + part.height).floor() <= F64(height)
    expect not parts[..at].any(other => other.overlaps(part))
  }
}

test "on a phone, the slider is wide enough to drag through all 250 years" {
  set_time_limit(8m)
  (width, height) = each((320, 750), (390, 750), (667, 375))
  tab = open_phone(width, height)
  for is_finished in [false, true] {
    if is_finished {
      begin_paused(tab)
      hurry_to_the_end(tab)
    }

    tab.click("Anniversary")
    expect_room_for_the_lapse(tab, width, height)
    box = tab.bounding_box(slider)
    tab.finger_down(slider, box.width * 0.4, box.height / 2.0)
    tab.finger_move(slider, box.width, box.height / 2.0)
    tab.finger_up()
    expect shown_year(tab) == "Year 250"
  }
}

test "the time lapse's slider is wide enough on a phone of any width, upright or on its side" {
  set_time_limit(8m)
  (narrowest, widest, height) = each((320, 900, 1000), (667, 1000, 375))
  tab = open_phone(narrowest, height)
  tab.click("Anniversary")
  for width in narrowest..=widest by 15 {
    tab.resize(width, height)
    expect_room_for_the_lapse(tab, width, height)
  }
}
