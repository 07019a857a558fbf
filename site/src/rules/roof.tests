test "streams run down from their spouts, turn, and add up where they meet" {
  roof = Roof("""
    -v-v
    s>.<
    s...
    ....
    """)
  expect (roof.columns, roof.rows) == (4, 3)
  expect roof.streams.map(stream => stream.panels) == [[1, 6, 10], [3, 6, 10]]
  expect roof.water == [0, 2, 1, 2, 0, 1, 3, 1, 1, 1, 3, 1]
}

test "shelter keeps off the rain, but not a stream" { expect Roof("v-\nss").water == [1, 0] }

test "a baffle moves every stream that crosses it, in the row below" {
  roof = Roof("v-v-\n....\n....\n....\n....", allowance: 3)
    .with_baffle(0, :right)
    .with_baffle(2, :left)
    .with_baffle(9, :right)
  expect roof.streams.map(stream => stream.panels) == [[0, 5, 9, 14], [2, 5, 9, 14]]
  expect roof.water == [2, 1, 2, 1, 1, 3, 1, 1, 1, 3, 1, 1, 1, 1, 3, 1]
  expect roof.without_baffles() == Roof("v-v-\n....\n....\n....\n....", allowance: 3)
}

test "a baffle counts where no stream runs, and can be turned when there are none left" {
  roof = Roof("v--\n...\n...", allowance: 1).with_baffle(1, :left)
  expect roof.baffles_left() == 0 and roof.water == [2, 1, 1, 2, 1, 1]
  expect roof.with_baffle(0, :right) fails :over_allowance
  expect roof.with_baffle(1, :right).baffles[1] == :right
  expect roof.with_baffle(1, :straight).baffles_left() == 1
}

test "three streams can't share a panel, even one that's sheltered" {
  roof = Roof("vvv\n...\n.{each(".", "s")}.", allowance: 2).with_baffle(0, :right)
  expect roof.with_baffle(2, :left) fails :three_streams
}

// The model pours a count of streams down each column, where the code follows each stream. It's
// none if the layout breaks a rule.
fn poured(layout: Map<(Int, Int), Turn>) -> List<Int>? {
  if layout.size > 6 { return none }
  var water = List<Int>(), counts = [1, 0, 1, 1]
  for row in 0..4 {
    var below = [0, 0, 0, 0]
    for column, count in counts {
      if count >= 3 { return none }
      water.push(1 + count)
      match layout.get((row, column)) {
        none => below[column] += count
        some(_) if row == 3 => return none
        some(:left) => if column == 0 { return none } else { below[column - 1] += count }
        some(_) => if column == 3 { return none } else { below[column + 1] += count }
      }
    }

    counts = below
  }

  water
}

test "changes of baffles match a model that pours the water down" (changes: List<(u8, Turn)>) {
  var roof = Roof("v-vv" + "\n....".repeat(4), allowance: 6), layout = Map<(Int, Int), Turn>()
  for (place, turn) in changes {
    panel = Int(place % 16)
    var tried = copy layout
    _ = tried.swap_remove((panel / 4, panel % 4))
    if turn != :straight { tried[(panel / 4, panel % 4)] = turn }
    if poured(tried) is some(water) {
      (roof, layout) = (roof.with_baffle(panel, turn), tried)
      expect roof.water.map(measures => Int(measures)) == water
      expect roof.baffles_left() == 6 - layout.size
    } else {
      expect roof.with_baffle(panel, turn) fails _
    }
  }
}

// Tries every layout that adds to this one from the given panel on.
fn note_waters(roof: Roof, from: Int, edit seen: List<Set<Water>>) {
  for panel, water in roof.water { _ = seen[panel].add(water) }
  for panel in from..roof.panel_count() {
    for turn in [Turn.left, :right] {
      note_waters(roof.with_baffle(panel, turn) catch _ { continue }, panel + 1, edit seen)
    }
  }
}

test "a panel's possible waters are just those that some layout gives it" {
  gutter = each("v----", "v---v", "-vv--", "v-v-v", "vv--v")
  roof = Roof("{gutter}\n.....\n..s..\n.....\n.....", allowance: each(0, 1, 2, 3))
  var seen = List.filled(20, Set<Water>())
  note_waters(roof, 0, edit seen)
  for panel, waters in seen {
    expect roof.possible_waters(panel) == [0, 1, 2, 3].filter(water => waters.has(water))
  }
}
