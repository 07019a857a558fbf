import test_tabs { css, wait }
import ../helpers { begin_paused, figures, open_page, take_steps }

with test_tabs

test "choosing a design shows its letter, and the almanac for its roof" {
  tab = open_page()
  tab.click("The Herring")
  expect tab.texts(css("h2")) == ["The Herring"]
  expect tab.texts(css(".almanac li"))[2..]
    == ["Gutter 0–52 52–76 76–100", "Torrent 0–64 64–82 82–100"]
}

test "work isn't thrown away without asking, and the years wait for the answer" {
  tab = open_page()
  begin_paused(tab)
  take_steps(tab, 12)
  tab.press("space")
  tab.click("Resume")
  tab.click("The Fox")
  wait(2s)
  tab.click("Keep working")
  expect figures(tab) == ["5", "1 of 3", "38"]
  tab.click("Start over")
  tab.click("Abandon")
  expect figures(tab) == ["0", "1 of 3", "39"] and tab.is_visible("Pause")
}

test "a reload asks before it throws work away" {
  tab = open_page()
  begin_paused(tab)
  take_steps(tab, 12)
  tab.press("space")
  tab.reload()
  expect tab.browser_messages() == ["Leave site?"]
}

test "sound that's turned off stays off" {
  tab = open_page()
  expect tab.attribute("Sound", "aria-pressed") == "true"
  tab.click("Sound")
  tab.reload()
  expect tab.attribute("Sound", "aria-pressed") == "false"
}
