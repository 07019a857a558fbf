// What the player chooses before a century begins: baffles, or else an extra lap. The design may be
// out of reach under the baffles.
import ./commission { Commission }
import ./roof { Roof, Turn }
import ./route
import ./weather { Water }

pub type Planning {
  requested: Commission,
  // The request on the chosen route. It has the foreman's baffles, and `roof` has the player's.
  pub readonly solved: Commission,
  pub readonly roof: Roof,
  pub readonly had_help: Bool,
  pub readonly has_extra_lap: Bool,
}
  claim @roof.is_built_like(@solved.roof)
  // The extra lap changes only the route, and without it nothing is changed at all.
  claim identical(@solved.roof, @requested.roof) and @solved.design == @requested.design
  claim if @has_extra_lap {
    @roof.allowance == 0
      and @solved.stops == route.plan(@roof.columns, @roof.rows, @requested.laps() + 1)
  } else {
    identical(@solved, @requested)
  }

pub fn Planning.new(requested: Commission) -> Planning {
  claim result.roof.baffles.all(turn => turn == :straight) and not result.had_help
  claim identical(result.solved, requested) and not result.has_extra_lap

  roof = requested.roof.without_baffles()
  Planning { requested, solved: requested, roof, had_help: false, has_extra_lap: false }
}

pub fn Planning.offers_extra_lap(self) -> Bool { not @roof.takes_baffles() }

pub fn Planning.set_extra_lap(edit self, is_wanted: Bool) {
  require @offers_extra_lap()
  claim identical(self, Planning { ..old self, solved: @solved, has_extra_lap: is_wanted })

  @solved = if is_wanted {
    @requested.with_extra_lap() else panic("the extra lap puts a panel out of reach")
  } else {
    @requested
  }

  @has_extra_lap = is_wanted
}

// Sets, turns or removes one baffle.
pub fn Planning.set_baffle(edit self, panel: Int, turn: Turn) {
  claim if fails { identical(self, old self) } else { @roof.baffles[panel] == turn }
  claim if fails {
    not @roof.could_have(@roof.baffles.with_item_at(panel, turn))
  }

  claim every other, was in old @roof.baffles { other == panel or @roof.baffles[other] == was }
  claim identical(self, Planning { ..old self, roof: @roof })

  @roof = @roof.with_baffle(panel, turn)
}

pub fn Planning.remove_baffles(edit self) {
  claim @roof.baffles.all(turn => turn == :straight)
  claim identical(self, Planning { ..old self, roof: @roof })

  @roof = @roof.without_baffles()
}

pub fn Planning.ask_foreman(edit self) {
  claim @had_help and identical(@solved, old @solved)
  claim @out_of_reach().is_empty() and @commission() is not none

  @roof = @solved.roof
  @had_help = true
}

// The panels that get a cross.
pub fn Planning.out_of_reach(self) -> List<Int> {
  claim every panel: Int {
    result.has(panel)
      == (0 <= panel < @roof.water.size and not @solved.would_reach(panel, @roof.water[panel]))
  }

  List
    .filled_by(@roof.panel_count(), panel => panel)
    .filter(panel => not @solved.would_reach(panel, @roof.water[panel]))
}

// The waters that baffles could give a panel, with which the route could give it its shade.
pub fn Planning.waters_that_would_do(self, panel: Int) -> List<Water> {
  claim every water in result { @solved.would_reach(panel, water) }

  @roof.possible_waters(panel).filter(water => @solved.would_reach(panel, water))
}

// What a century would be played on. This is none while there's a cross.
pub fn Planning.commission(self) -> Commission? {
  claim (result is not none) == @out_of_reach().is_empty()
  claim if result is some(ready) {
    identical(ready.roof, @roof)
      and identical(ready.stops, @solved.stops)
      and ready.design == @solved.design
  }

  @solved.with_roof(@roof)
}
