// A roof, and how water drains across it. Panels are numbered in reading order.
import ./weather { Water }

// The panels that one gutter spout pours over, from the top row to the bottom one.
pub data Stream { panels: List<Int> }

pub type Roof {
  pub readonly columns: Int,
  pub readonly rows: Int,
  pub readonly is_sheltered: List<Bool>,
  pub readonly streams: List<Stream>,
  pub readonly water: List<Water>,
}
  claim @water.size == @is_sheltered.size
  // A panel gets a measure of rain unless it's sheltered, and one from each stream that crosses it.
  claim every panel in 0..@water.size {
    @water[panel]
      == (if @is_sheltered[panel] { 0 } else { 1 })
        + @streams.count(stream => stream.panels.has(panel))
  }

// The plan's first line is the gutter, with a `v` at each spout. The rest are rows of panels, where
// `s` is sheltered, and `<` or `>` turns a stream into the next column as it leaves that panel.
pub fn Roof.new(plan: Str) -> Roof {
  lines = plan.lines()
  gutter = lines[0]
  slope = lines[1..]
  if slope.any(row => row.size != gutter.size) { panic("a roof has to be a rectangle") }

  var streams = List<Stream>()
  for column, mark in gutter.bytes {
    if mark == 'v' { streams.push(follow_stream(slope, column)) }
  }

  is_sheltered = slope.join("").bytes.map(mark => mark == 's')
  water = drain(is_sheltered, streams)
  Roof { columns: gutter.size, rows: slope.size, is_sheltered, streams, water }
}

// The column in which the plan has this spout's stream cross this row.
spec fn column_in(slope: [Str], spout: Int, row: Int) -> Int {
  if not 0 < row <= slope.size { return spout }
  above = column_in(slope, spout, row - 1)
  mark = slope[row - 1].bytes.get(above)
  if mark == '<' { above - 1 } else if mark == '>' { above + 1 } else { above }
}

fn follow_stream(slope: [Str], spout: Int) -> Stream {
  claim result.panels.size == slope.size
  claim every row, panel in result.panels {
    column = panel - row * slope[row].size
    0 <= column < slope[row].size and column == column_in(slope, spout, row)
  }

  var panels = List<Int>(), column = spout
  for row, marks in slope {
    invariant column == column_in(slope, spout, row)

    panels.push(row * marks.size + column)
    column += match marks[column] {
      '<' => -1
      '>' => 1
      else => 0
    }
  }

  Stream { panels }
}

fn drain(is_sheltered: [Bool], streams: [Stream]) -> List<Water> {
  var water = List<Water>()
  for panel in 0..is_sheltered.size {
    rain = if is_sheltered[panel] { 0 } else { 1 }
    water.push(rain + streams.count(stream => stream.panels.has(panel)))
  }

  water
}

pub fn Roof.panel_count(self) -> Size { @water.size }
