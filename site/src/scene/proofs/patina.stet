// Lemmas for the proof that a panel's color only grows more weathered.
part of patina

proof fn only_ripens(panel: Panel, earlier: Day, later: Day) {
  require earlier < later and panel.shade_on(earlier) == panel.shade_on(later)
  require panel.wear_on(later) - panel.wear_on(earlier) == (later - earlier) * (1 + panel.water)
  claim ripeness(panel.wear_on(earlier)) <= ripeness(panel.wear_on(later))
  claim turned(panel, earlier) <= turned(panel, later)

  (less, more) = (panel.wear_on(earlier), panel.wear_on(later))
  fraction_grows(wear_in_shade(less), wear_in_shade(more), brown_wear)
  days = days_in_shade(panel, earlier)
  prove days_in_shade(panel, later) == days + later - earlier
  fraction_grows(days, days_in_shade(panel, later), turn_length(earlier - days))
}

proof fn fraction_grows(less: Int, more: Int, whole: Int) {
  require 0 <= less < more and 0 <= whole <= brown_wear
  claim fraction(less, whole) <= fraction(more, whole)
}

proof fn mixes_in_order(shade: Shade, young: F64, ripe: F64, begun: F64, further: F64) {
  require 0.0 <= young <= ripe <= 1.0 and 0.0 <= begun <= further <= 1.0
  claim looks_no_newer(mix(shade, young, begun), mix(shade, ripe, further), shade)
}
