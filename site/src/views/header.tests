import test_tabs { css, wait }
import ../helpers { begin_paused, figures, hurry_to_the_end, open_page, take_steps }
import ../rules/catalog

with test_tabs

test "choosing a design shows its letter, and the almanac for its roof" {
  tab = open_page()
  tab.click("The Herring")
  expect tab.texts(css("h2")) == ["The Herring"]
  expect tab.texts(css(".almanac li"))[2..]
    == ["Gutter 0–51 52–75 76–99", "Torrent 0–63 64–81 82–99"]
}

test "work isn't thrown away without asking, and the years wait for the answer" {
  tab = open_page()
  begin_paused(tab)
  take_steps(tab, 12)
  tab.press("space")
  tab.click("Resume")
  tab.click("The Fox")
  wait(2s)
  tab.click("Keep working")
  expect figures(tab) == ["5", "1 of 3", "38"]
  tab.click("Start over")
  tab.click("Abandon")
  expect figures(tab) == ["0", "1 of 3", "39"] and tab.is_visible("Pause")
}

test "a reload asks before it throws work away" {
  tab = open_page()
  begin_paused(tab)
  take_steps(tab, 12)
  tab.press("space")
  tab.reload()
  expect tab.browser_messages() == ["Leave site?"]
}

test "every way out of a century asks first, just if a sheet has been laid" {
  set_time_limit(180s)
  tab = open_page()
  begin_paused(tab)
  take_steps(tab, 8)
  has_laid = each(false, true)
  if has_laid { tab.press("space") }
  match each("The Acorn", "Draw your own", "Start over", "reload", "address") {
    "reload" => tab.reload()
    "address" => tab.visit("/?design=heart-0{"2".repeat(53)}")
    button => tab.click(button)
  }

  was_asked = tab.is_visible("Keep working") or tab.browser_messages() == ["Leave site?"]
  expect was_asked == has_laid
}

test "a century that's finished or abandoned doesn't hold up a reload" {
  set_time_limit(180s)
  tab = open_page()
  begin_paused(tab)
  take_steps(tab, 8)
  tab.press("space")
  if each(false, true) {
    hurry_to_the_end(tab)
  } else {
    tab.click("The Fox")
    tab.click("Abandon")
  }

  tab.reload()
  expect tab.browser_messages() == []
}

test "sound that's turned off stays off" {
  tab = open_page()
  expect tab.attribute("Sound", "aria-pressed") == "true"
  tab.click("Sound")
  tab.reload()
  expect tab.attribute("Sound", "aria-pressed") == "false"
}

test "all nine designs fit the header, each with its stars and crown, at any width" {
  set_time_limit(120s)
  tab = open_page()
  crowns = catalog.requests.map(request => "\"{request.id}\":\"masterly\"").join(",")
  tab.store(:local, "copper.verdicts", "\{{crowns}}")
  for width in [320, 390, 740, 800, 1024, 1025, 1280] {
    tab.resize(width, 700)
    expect tab.count(css("nav .stars .earned")) == 36
    expect (width, tab.overflows_horizontally(css("html, header, nav"))) == (width, false)
    expect tab.bounding_boxes(css("nav button")).all(button => button.width >= 24.0)
    for part in ["nav button", "nav .stars"] {
      boxes = tab.bounding_boxes(css(part))
      expect boxes.size == 9
      for at in 1..9 { expect boxes[at - 1].x + boxes[at - 1].width < boxes[at].x }
    }
  }
}
