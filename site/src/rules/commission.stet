// A design for a roof, together with the route on which it has to be made.
import ./roof { Roof }
import ./route { Stop }
import ./weather { Shade, Water }

pub type Commission {
  pub readonly roof: Roof,
  pub readonly stops: List<Stop>,
  pub readonly design: List<Shade>,
}
  claim @stops.size > 0 and @design.size == @roof.water.size
  claim every step in 1..@stops.size { @stops[step - 1].day < @stops[step].day }
  claim route.is_unbroken(@stops) and route.no_lap_repeats_a_panel(@stops)
  claim every stop in @stops { not weather.is_turning_day(stop.day) }
  // No design asks a panel for a shade that the route can't give it.
  claim every panel in 0..@design.size {
    can_reach(@stops, panel, @roof.water[panel], @design[panel])
  }

// Whether a sheet that's laid at this stop gives that panel the shade at the anniversary.
pub fn suits(stop: Stop, panel: Int, water: Water, shade: Shade) -> Bool {
  stop.place.panel == panel and weather.ripens_to(stop.day, water) == shade
}

// Green needs no visit, since the old roof is green.
fn can_reach(stops: [Stop], panel: Int, water: Water, shade: Shade) -> Bool {
  shade == :green or stops.any(stop => suits(stop, panel, water, shade))
}

// A new commission's design is plain green.
pub fn Commission.new(take roof: Roof, laps: Int) -> Commission {
  claim identical(result.roof, roof) and result.design.all(shade => shade == :green)
  claim result.stops == route.plan(roof.columns, roof.rows, laps)

  stops = route.plan(roof.columns, roof.rows, laps)
  design = List.filled(roof.panel_count(), Shade.green)
  Commission { roof, stops, design }
}

// A plain green design on the same route, under any baffles.
pub fn Commission.blank_on(self, steered: Roof) -> Commission {
  require steered.water.size == @design.size
  claim identical(result.roof, steered) and identical(result.stops, @stops)
  claim result.design.all(shade => shade == :green)

  Commission { roof: steered, stops: @stops, design: List.filled(@design.size, Shade.green) }
}

pub fn Commission.laps(self) -> Int { @stops[@stops.size - 1].lap }

pub fn Commission.allows(self, panel: Int, shade: Shade) -> Bool {
  claim result
    == (shade == :green or any stop in @stops {
      stop.place.panel == panel and weather.ripens_to(stop.day, @roof.water[panel]) == shade
    })

  can_reach(@stops, panel, @roof.water[panel], shade)
}

// Whether the route could give a panel the design's shade, if it had this much water.
pub fn Commission.would_reach(self, panel: Int, water: Water) -> Bool {
  claim result
    == (@design[panel] == :green or any stop in @stops {
      stop.place.panel == panel and weather.ripens_to(stop.day, water) == @design[panel]
    })

  can_reach(@stops, panel, water, @design[panel])
}

// The same design and route, under other baffles. This is none if any panel is then out of reach.
pub fn Commission.with_roof(self, steered: Roof) -> Commission? {
  require steered.water.size == @design.size
  claim (result is not none) == (every panel, water in steered.water { @would_reach(panel, water) })
  claim if result is some(moved) {
    identical(moved.roof, steered) and identical(moved.stops, @stops) and moved.design == @design
  }

  for panel, water in steered.water {
    if not @would_reach(panel, water) { return none }
  }

  Commission { ..self, roof: steered }
}

// Returns false, and changes nothing, if the route can't give the panel that shade.
pub fn Commission.paint(edit self, panel: Int, shade: Shade) -> Bool {
  claim result == old @allows(panel, shade)
  claim if result { @design[panel] == shade } else { identical(self, old self) }
  claim identical(@roof, old @roof) and identical(@stops, old @stops)
  claim every other, was in old @design { other == panel or @design[other] == was }

  if not @allows(panel, shade) { return false }
  @design[panel] = shade
  true
}

// This is none unless the design fits the roof, and all of it can be reached.
pub fn Commission.with_design(self, design: [Shade]) -> Commission? {
  claim never panics
  claim (result is not none)
    == (design.size == @design.size and every panel, shade in design { @allows(panel, shade) })
  claim if result is some(taken) {
    taken.design == design and identical(taken.roof, @roof) and identical(taken.stops, @stops)
  }

  if design.size != @design.size { return none }
  var painted = self
  for panel, shade in design {
    if not painted.paint(panel, shade) { return none }
  }

  painted
}

// Brings back a design that was cleared from this roof, underneath whatever has been painted since.
pub fn Commission.restore(edit self, cleared: [Shade]) {
  require cleared.size == @design.size
  claim identical(@roof, old @roof) and identical(@stops, old @stops)
  claim every panel, was in old @design { was == :green or @design[panel] == was }
  claim every panel, was in old @design {
    if was == :green and (old self).allows(panel, cleared[panel]) {
      @design[panel] == cleared[panel]
    }
  }

  claim every panel, was in old @design {
    if was == :green and not (old self).allows(panel, cleared[panel]) { @design[panel] == :green }
  }

  for panel, shade in cleared {
    if @design[panel] == :green { _ = @paint(panel, shade) }
  }
}

// The same design and roof, with the century shared among one more lap. That moves every stop, so
// this is none if any panel is then out of reach.
pub fn Commission.with_extra_lap(self) -> Commission? {
  claim (result is not none)
    == (every panel, shade in @design { Commission(@roof, @laps() + 1).allows(panel, shade) })
  claim if result is some(longer) {
    identical(longer.roof, @roof)
      and longer.design == @design
      and longer.stops == route.plan(@roof.columns, @roof.rows, @laps() + 1)
  }

  // The type keeps the walk unbroken, and keeps any lap from crossing a panel twice.
  claim if result is some(longer) {
    longer.laps() == @laps() + 1 and every lap in 1..=longer.laps() {
      every panel in 0..@design.size {
        any stop in longer.stops { stop.lap == lap and stop.place.panel == panel }
      }
    }
  }

  Commission(@roof, @laps() + 1).with_design(@design)
}

pub fn Commission.sheets_needed(self) -> Size { @design.count(shade => shade != :green) }
