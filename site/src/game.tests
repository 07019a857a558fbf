import test_tabs { BrowserTab, css, wait }
import ./helpers { hurry_to_the_end, open_page, terms }
import ./rules/commission { Commission }
import ./rules/foreman
import ./rules/link

with test_tabs

// Reads the day from the almanac's marker, which is gone once the century is over.
fn shown_day(tab: BrowserTab) -> Int? {
  marker = css(".almanac li:first-child i")
  if tab.count(marker) == 0 { return none }
  style = try tab.attribute(marker, "style")
  year = try style.replace("left: ", "").replace("%;", "").to_float()
  (year * 365.0).round().to_int()
}

// Plays up to this year without pausing. The player looks at the page once in each `glance`, and
// takes `reaction` to press when it shows a day on which the foreman would lay a sheet.
fn play(tab: BrowserTab, commission: Commission, year: Int, glance: Duration, reaction: Duration) {
  var due_days = Set.of(
    foreman.carry_out(commission).panels.flat_map(panel => panel.replaced_on.map(day => Int(day)))
  )
  tab.click("Begin the century")
  loop {
    wait(glance)
    day = shown_day(tab) else return
    if day >= year * 365 { return }
    if due_days.swap_remove(day) {
      wait(reaction)
      tab.press("space")
    }
  }
}

test "the fastest design is made as the roofer walks, on a screen with four frames a second" {
  set_time_limit(10m)
  tab = open_page()
  tab.resize(400, 700)
  tab.set_frame_rate(4)
  tab.click("The Butterfly")
  butterfly = catalog.find("butterfly") else panic("the town has no butterfly")
  play(tab, butterfly.commission, 100, 250ms, 0ms)
  expect terms(tab) == "104 of 104 panels right · 69 sheets used"
  expect tab.is_visible("A perfect likeness")
}

// Its eight browns are all under shelter, so they're all due on the first lap.
test "a linked design leaves a fifth of a second for each press, at sixty frames a second" {
  set_time_limit(10m)
  code = "butterfly-" + "2222212122211".repeat(2) + "2".repeat(78)
  linked = link.decode(code)
  tab = open_page("/?design={code}")
  tab.resize(400, 700)
  tab.click("Foreman's hints")
  tab.set_frame_rate(60)
  play(tab, linked.commission, 6, 50ms, 200ms)
  tab.set_frame_rate(5)
  tab.press("p")
  hurry_to_the_end(tab)
  expect terms(tab) == "104 of 104 panels right · 8 sheets used"
  expect tab.is_visible("A master's roof")

  // An easy design on its roof doesn't earn the butterfly's stars.
  expect tab.name_of(css("#design-butterfly .stars")) == "0 of 3 stars"
}
