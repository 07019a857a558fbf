// One place on the roof, and every sheet that has been laid there. Wear is worked out from that
// history, so the game, its forecast and the time lapse can't disagree.
import ./weather { Day, Shade, Water, WorkDay, anniversary, days_a_year, last_day }

// The century begins with an old roof, which has been green for years.
const old_roof_wear = 170 * days_a_year

pub data Panel { water: Water, wanted: Shade, replaced_on: List<WorkDay> = [] }

pub fn Panel.wear_on(self, day: Day) -> Int {
  laid = @replaced_on.last_where(replaced => replaced <= day)
    else return old_roof_wear + weather.wear_after(day, @water)
  weather.wear_after(day - laid, @water)
}

pub fn Panel.shade_on(self, day: Day) -> Shade { weather.shade_of(@wear_on(day)) }

// Whether it will have the wanted shade at the anniversary, if it's left alone until then.
pub fn Panel.is_on_course(self) -> Bool { @shade_on(anniversary) == @wanted }

pub proof fn only_weathers_until_replaced(panel: Panel, earlier: Day, later: Day) {
  require earlier < later
  require every day in panel.replaced_on { day <= earlier or day > later }
  claim panel.wear_on(earlier) < panel.wear_on(later)
  claim panel.wear_on(later) - panel.wear_on(earlier) == (later - earlier) * (1 + panel.water)
  claim Int(panel.shade_on(earlier)) <= Int(panel.shade_on(later))
}

pub proof fn ends_green(panel: Panel) { claim panel.shade_on(last_day) == :green }
