import test_tabs { BrowserTab, becomes_true, wait }
import ./helpers { begin_paused, hurry_to_the_end, open_page, open_still_page, take_steps }

with test_tabs, Speaker = FakeSpeaker {}

type FakeSpeaker {}

FakeSpeaker is Speaker {
  fn ring(self, _pitch: F64, _delay: F64, _seconds: F64) {}
  fn hush(self) {}
}

fn pitches() -> List<F64> { Speaker.ring.calls.map(call => call.args.pitch) }

fn wait_for_the_bells(tab: BrowserTab) {
  begin_paused(tab)
  hurry_to_the_end(tab)
  expect pitches() == []
  expect becomes_true(20s, () => tab.is_visible("Year 100"))
}

test "a well-timed sheet rings and another clanks, unless sound is off" {
  tab = open_page()
  begin_paused(tab)
  take_steps(tab, 12)
  for _ in 0..2 {
    tab.press("space")
    take_steps(tab, 1)
  }

  tab.click("Sound")
  tab.press("space")
  expect pitches() == [587.3, 130.0]
}

test "eight bells ring at the anniversary" {
  set_time_limit(120s)
  wait_for_the_bells(open_page())
  wait(1s)
  expect pitches().size == 8
}

test "with less motion, the bells ring once as the finished century opens on the anniversary" {
  set_time_limit(180s)
  tab = open_still_page()
  has_sound = each(true, false)
  if not has_sound { tab.click("Sound") }
  begin_paused(tab)
  expect pitches() == []
  hurry_to_the_end(tab)
  rung = if has_sound { 8 } else { 0 }
  expect pitches().size == rung
  wait(10s)
  tab.click("Play the time lapse")
  expect becomes_true(7s, () => tab.is_visible("Year 101"))
  expect pitches().size == rung
}

test "turning sound off stops the bells, from this tab or from another" {
  set_time_limit(180s)
  tab = open_page()
  wait_for_the_bells(tab)
  expect Speaker.hush.calls.size == 0
  if each(true, false) { tab.click("Sound") } else { tab.store(:local, "copper.sound", "false") }
  wait(200ms)
  expect Speaker.hush.calls.size == 1
}
