// What the player chooses before a century begins: baffles, or else an extra lap. The design may be
// out of reach under the baffles.
import ./catalog { Request }
import ./commission { Commission }
import ./roof { Roof, Turn }
import ./route
import ./weather { Water }

pub type Planning {
  // This has the design, with the usual route and the foreman's baffles. No choice changes it.
  pub readonly request: Request,
  // The request's roof, under the player's baffles.
  pub readonly roof: Roof,
  pub readonly had_help: Bool,
  pub readonly has_extra_lap: Bool,
}
  claim @roof.is_built_like(@request.commission.roof)
  claim if @has_extra_lap { @roof.allowance == 0 }

pub fn Planning.new(take request: Request) -> Planning {
  claim result.roof.baffles.all(turn => turn == :straight) and not result.had_help
  claim identical(result.request, request) and not result.has_extra_lap

  roof = request.commission.roof.without_baffles()
  Planning { request, roof, had_help: false, has_extra_lap: false }
}

pub fn Planning.offers_extra_lap(self) -> Bool { not @roof.takes_baffles() }

pub fn Planning.set_extra_lap(edit self, is_wanted: Bool) {
  require @offers_extra_lap()
  claim identical(self, Planning { ..old self, has_extra_lap: is_wanted })

  @has_extra_lap = is_wanted
}

pub fn Planning.laps(self) -> Int {
  @request.commission.laps() + (if @has_extra_lap { 1 } else { 0 })
}

// Sets, turns or removes one baffle.
pub fn Planning.set_baffle(edit self, panel: Int, turn: Turn) {
  claim if fails { identical(self, old self) } else { @roof.baffles[panel] == turn }
  claim if fails {
    not @roof.could_have(@roof.baffles.with_item_at(panel, turn))
  }

  claim every other, was in old @roof.baffles { other == panel or @roof.baffles[other] == was }
  claim identical(self, Planning { ..old self, roof: @roof })

  @roof = @roof.with_baffle(panel, turn)
}

pub fn Planning.remove_baffles(edit self) {
  claim @roof.baffles.all(turn => turn == :straight)
  claim identical(self, Planning { ..old self, roof: @roof })

  @roof = @roof.without_baffles()
}

pub fn Planning.ask_foreman(edit self) {
  claim identical(self, Planning { ..old self, roof: @roof, had_help: true })
  claim @out_of_reach().is_empty()
  claim if not @has_extra_lap { @commission() is not none }

  @roof = @request.commission.roof
  @had_help = true
}

// The panels that get a cross. This goes by the usual route, since only a roof that takes no
// baffles has another, and that roof has no cross.
pub fn Planning.out_of_reach(self) -> List<Int> {
  claim every panel: Int {
    result.has(panel)
      == (0 <= panel < @roof.water.size
        and not @request.commission.would_reach(panel, @roof.water[panel]))
  }

  claim if @has_extra_lap { result.is_empty() }

  prove if @has_extra_lap { @roof.water == @request.commission.roof.water } by {
    if @has_extra_lap {
      roof.water_follows_from_baffles(@roof, @request.commission.roof)
    }
  }

  List
    .filled_by(@roof.panel_count(), panel => panel)
    .filter(panel => not @request.commission.would_reach(panel, @roof.water[panel]))
}

// The waters that baffles could give a crossed panel, with which the route could give it its shade.
pub fn Planning.waters_that_would_do(self, panel: Int) -> List<Water> {
  claim every water in result { @request.commission.would_reach(panel, water) }

  @roof.possible_waters(panel).filter(water => @request.commission.would_reach(panel, water))
}

// What a century would be played on: the request's design, under the player's baffles and on the
// chosen route. This is none while there's a cross.
pub fn Planning.commission(self) -> Commission? {
  spec usual = @request.commission
  claim (result is not none) == @out_of_reach().is_empty()
  claim if result is some(ready) {
    identical(ready.roof, @roof) and ready.design == usual.design and ready.laps() == @laps()
  }

  // The extra lap changes only the route, and without it the route is the usual one.
  claim if result is some(ready) {
    if @has_extra_lap {
      ready.stops == route.plan(@roof.columns, @roof.rows, usual.laps() + 1)
    } else {
      identical(ready.stops, usual.stops)
    }
  }

  steered = try @request.commission.with_roof(@roof)
  if not @has_extra_lap { return steered }
  steered.with_extra_lap() else panic("the extra lap puts a panel out of reach")
}
