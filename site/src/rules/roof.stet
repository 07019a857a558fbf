// A roof, and how water drains across it. Panels are numbered in reading order.
import ./weather { Water }

// The panels that one gutter spout pours over, from the top row to the bottom one.
pub data Stream { panels: List<Int> }

// The way that a panel sends the streams that cross it, into the row below.
pub table Turn | shift: Int {
  straight     | 0
  left         | -1
  right        | 1
}

pub type Refusal = bottom_row | off_roof | over_allowance | three_streams

pub type Roof {
  pub readonly columns: Int,
  pub readonly rows: Int,
  pub readonly is_sheltered: List<Bool>,
  // The column under each spout.
  pub readonly spouts: List<Int>,
  // The turns that are built into the roof.
  pub readonly turns: List<Turn>,
  // The most baffles that it may have.
  pub readonly allowance: Size,
  // A panel that has no baffle is `straight` here.
  pub readonly baffles: List<Turn>,
  pub readonly streams: List<Stream>,
  pub readonly water: List<Water>,
}
  claim @columns > 0 and @rows > 0 and @water.size == @columns * @rows
  claim @is_sheltered.size == @water.size
  claim @turns.size == @water.size and @baffles.size == @water.size
  // A panel gets a measure of rain unless it's sheltered, and one from each stream that crosses it.
  claim every panel in 0..@water.size {
    @water[panel]
      == (if @is_sheltered[panel] { 0 } else { 1 })
        + @streams.count(stream => stream.panels.has(panel))
  }
  // Under any layout, each spout's stream crosses exactly one panel in each row.
  claim @streams.size == @spouts.size
  claim every at, stream in @streams {
    runs_down(stream, @columns, @rows, @turns, @baffles, @spouts[at])
  }
  // No layout breaks a rule.
  claim @baffles.count(turn => turn != :straight) <= @allowance
  claim every panel, turn in @baffles { fits(@columns, @rows, panel, turn) }
  claim every panel in 0..@water.size { @streams.count(stream => stream.panels.has(panel)) <= 2 }

// Whether a baffle here is above the bottom row, and points at another panel.
spec fn fits(columns: Int, rows: Int, panel: Int, turn: Turn) -> Bool {
  match turn {
    :straight => true
    :left => panel / columns < rows - 1 and panel % columns > 0
    :right => panel / columns < rows - 1 and panel % columns < columns - 1
  }
}

// The column in which this spout's stream crosses this row.
spec fn column_in(columns: Int, turns: [Turn], baffles: [Turn], spout: Int, row: Int) -> Int {
  if row <= 0 { return spout }
  above = column_in(columns, turns, baffles, spout, row - 1)
  panel = (row - 1) * columns + above
  turn = if baffles.get(panel) == :straight { turns.get(panel) } else { baffles.get(panel) }
  if turn == :left { above - 1 } else if turn == :right { above + 1 } else { above }
}

spec fn runs_down(
  stream: Stream,
  columns: Int,
  rows: Int,
  turns: [Turn],
  baffles: [Turn],
  spout: Int,
) -> Bool {
  stream.panels.size == rows and every row, panel in stream.panels {
    column = panel - row * columns
    0 <= column < columns and column == column_in(columns, turns, baffles, spout, row)
  }
}

// The plan's first line is the gutter, with a `v` at each spout. The rest are rows of panels, where
// `s` is sheltered, and `<` or `>` turns a stream into the next column as it leaves that panel.
pub fn Roof.new(plan: Str, allowance: Size = 0) -> Roof {
  claim result.allowance == allowance and result.baffles.all(turn => turn == :straight)
  claim every panel, turn in result.turns {
    mark = plan.lines()[1 + panel / result.columns][panel % result.columns]
    (turn == :left) == (mark == '<') and (turn == :right) == (mark == '>')
  }

  lines = plan.lines()
  gutter = lines[0]
  slope = lines[1..]
  if slope.any(row => row.size != gutter.size) { panic("a roof has to be a rectangle") }

  (columns, rows) = (gutter.size, slope.size)
  if columns == 0 or rows == 0 { panic("a roof has to have a panel") }
  marks = List.filled_by(columns * rows, panel => slope[panel / columns][panel % columns])
  is_sheltered = marks.map(mark => mark == 's')
  spouts = List.filled_by(columns, column => column).filter(column => gutter[column] == 'v')
  turns = marks.map(turn_for)
  baffles = List.filled(marks.size, Turn.straight)
  streams = spouts.map(spout => follow_stream(columns, rows, turns, baffles, spout))
  if is_crowded(marks.size, streams) { panic("three streams can't share a panel") }
  water = drain(is_sheltered, streams)
  Roof { columns, rows, is_sheltered, spouts, turns, allowance, baffles, streams, water }
}

table turn_for(mark: u8) -> Turn {
  '<'  => :left
  '>'  => :right
  else => :straight
}

fn follow_stream(columns: Int, rows: Int, turns: [Turn], baffles: [Turn], spout: Int) -> Stream {
  require rows > 0
  claim runs_down(result, columns, rows, turns, baffles, spout)

  var panels = List<Int>(), column = spout
  for row in 0..rows {
    if not 0 <= column < columns { panic("a stream has to stay on the roof") }
    panel = row * columns + column
    panels.push(panel)
    column += if baffles[panel] == :straight { turns[panel].shift } else { baffles[panel].shift }
  }

  Stream { panels }
}

fn is_crowded(panel_count: Int, streams: [Stream]) -> Bool {
  claim result
    == any panel in 0..panel_count { streams.count(stream => stream.panels.has(panel)) > 2 }

  for panel in 0..panel_count {
    if streams.count(stream => stream.panels.has(panel)) > 2 { return true }
  }

  false
}

fn drain(is_sheltered: [Bool], streams: [Stream]) -> List<Water> {
  claim result.size == is_sheltered.size
  claim every panel, measures in result {
    measures
      == (if is_sheltered[panel] { 0 } else { 1 })
        + streams.count(stream => stream.panels.has(panel))
  }

  var water = List<Water>()
  for panel in 0..is_sheltered.size {
    rain = if is_sheltered[panel] { 0 } else { 1 }
    water.push(rain + streams.count(stream => stream.panels.has(panel)))
  }

  water
}

pub fn Roof.panel_count(self) -> Size { @water.size }

// Whether the two differ only in their baffles, and in the water that follows from those.
pub fn Roof.is_built_like(self, other: Roof) -> Bool {
  (@columns, @rows, @allowance) == (other.columns, other.rows, other.allowance)
    and @is_sheltered == other.is_sheltered
    and @spouts == other.spouts
    and @turns == other.turns
}

// So a layout that worked for its designer works for whoever is given it.
pub proof fn water_follows_from_baffles(one: Roof, other: Roof) {
  require one.is_built_like(other) and one.baffles == other.baffles
  claim one.streams == other.streams and one.water == other.water
}

pub fn Roof.takes_baffles(self) -> Bool { @allowance > 0 }

pub fn Roof.baffles_left(self) -> Int { @allowance - @baffles.count(turn => turn != :straight) }

// Whether any roof that's built like this one has these baffles. Every roof keeps the rules that
// are claimed of its type, so this is false just if they break one.
pub spec fn Roof.could_have(self, baffles: [Turn]) -> Bool {
  any other: Roof { other.is_built_like(self) and other.baffles == baffles }
}

// The same roof, with these baffles in place of its own. There's an entry for each panel.
pub fn Roof.with_baffles(self, baffles: [Turn]) -> Roof {
  require baffles.size == @water.size
  claim if succeeds { result.is_built_like(self) and result.baffles == baffles }
  claim if fails { not @could_have(baffles) }

  for panel, turn in baffles {
    if turn == :straight { continue }
    if panel / @columns == @rows - 1 { fail Refusal.bottom_row }
    if not 0 <= panel % @columns + turn.shift < @columns { fail Refusal.off_roof }
  }

  if baffles.count(turn => turn != :straight) > @allowance { fail Refusal.over_allowance }

  streams = @spouts.map(spout => follow_stream(@columns, @rows, @turns, baffles, spout))
  prove every other: Roof {
    if other.is_built_like(self) and other.baffles == baffles { other.streams == streams }
  }

  if is_crowded(baffles.size, streams) { fail Refusal.three_streams }

  Roof { ..copy self, baffles, streams, water: drain(@is_sheltered, streams) }
}

// Sets or turns the baffle on one panel, or removes it if `turn` is straight.
pub fn Roof.with_baffle(self, panel: Int, turn: Turn) -> Roof {
  claim if succeeds { result.is_built_like(self) and result.baffles[panel] == turn }
  claim if succeeds {
    every other, was in @baffles { other == panel or result.baffles[other] == was }
  }

  claim if fails { not @could_have(@baffles.with_item_at(panel, turn)) }

  var baffles = copy @baffles
  baffles[panel] = turn
  @with_baffles(baffles)
}

// Taking them all away at once is never refused.
pub fn Roof.without_baffles(self) -> Roof {
  claim result.is_built_like(self) and result.baffles.all(turn => turn == :straight)

  @with_baffles(List.filled(@baffles.size, Turn.straight)) catch _ {
    panic("a roof has to keep the rules as it's built")
  }
}

// The waters that some layout gives this panel, on a roof with no turns of its own.
pub fn Roof.possible_waters(self, panel: Int) -> List<Water> {
  (row, column) = (panel / @columns, panel % @columns)
  rain = if @is_sheltered[panel] { 0 } else { 1 }
  var waters = List<Water>()
  if not @spouts.has(column) or (row > 0 and @takes_baffles()) { waters.push(rain) }

  // A stream moves a column in a row at most, and two that have met can share their baffles.
  near = @spouts.filter(spout => (spout - column).abs() <= row)
  for count in 1..=2 {
    for last in count - 1..near.size {
      baffles_needed = max(near[last], column) - min(near[last - count + 1], column)
      if baffles_needed <= @allowance and not waters.has(rain + count) { waters.push(rain + count) }
    }
  }

  waters
}

// The panel that's this far from another, or as near to that as the roof's edges allow.
pub fn Roof.panel_beside(self, panel: Int, right: Int, down: Int) -> Int {
  column = (panel % @columns + right).clamp(0, @columns - 1)
  row = (panel / @columns + down).clamp(0, @rows - 1)
  row * @columns + column
}
