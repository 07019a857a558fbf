test "the time lapse lingers at the anniversary for five seconds, and stops at year 250" {
  var lapse = Lapse {}, days = List<Int>()
  while lapse.is_playing {
    lapse.advance(0.5)
    days.push(lapse.day)
  }

  expect days.count(day => day == 100 * 365) == 11
  expect days.last() == 250 * 365
  lapse.toggle()
  expect lapse.day == 0 and lapse.is_playing
}
