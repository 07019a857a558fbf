// The player's baffles, before a century begins. The design may be out of reach under them.
import ./commission { Commission }
import ./roof { Roof, Turn }
import ./weather { Water }

pub type Planning {
  // This has the foreman's baffles, and `roof` has the player's.
  solved: Commission,
  pub readonly roof: Roof,
  pub readonly had_help: Bool,
}

pub fn Planning.new(take solved: Commission) -> Planning {
  Planning { roof: solved.roof.without_baffles(), solved, had_help: false }
}

// Sets, turns or removes one baffle.
pub fn Planning.set_baffle(edit self, panel: Int, turn: Turn) {
  @roof = @roof.with_baffle(panel, turn)
}

pub fn Planning.remove_baffles(edit self) { @roof = @roof.without_baffles() }

pub fn Planning.ask_foreman(edit self) {
  @roof = @solved.roof
  @had_help = true
}

// The panels that get a cross.
pub fn Planning.out_of_reach(self) -> List<Int> {
  List
    .filled_by(@roof.panel_count(), panel => panel)
    .filter(panel => not @solved.would_reach(panel, @roof.water[panel]))
}

// The waters that baffles could give a panel, with which the route could give it its shade.
pub fn Planning.waters_that_would_do(self, panel: Int) -> List<Water> {
  @roof.possible_waters(panel).filter(water => @solved.would_reach(panel, water))
}

// What a century would be played on. This is none while there's a cross.
pub fn Planning.commission(self) -> Commission? { @solved.with_roof(@roof) }
