// Draws what makes one panel wetter than another: the gutter, its streams, and the shelter.
import browser
import ../rules/roof { Roof, Stream }
import ./color { blend }
import ./layout { eave, pavement, ridge }
import ./shapes { Pen, block, disc, line, polygon, rounded, scatter }

// The shadows and streams are drawn faintly, with a low `strength`, when the picture matters more.
pub fn draw_drainage(pen: Pen, roof: Roof, seconds: F64, strength: F64) {
  pen.global_alpha = strength
  draw_shadows(pen, roof)
  for index, stream in roof.streams { draw_stream(pen, course(roof, stream, index), seconds) }
  draw_baffles(pen, roof)
  pen.global_alpha = 1
  draw_gutter(pen, roof)
}

fn draw_shadows(pen: Pen, roof: Roof) {
  pen.fill_style = "rgb(8 22 44 / 0.21)"
  pen.begin_path()
  for panel, is_sheltered in roof.is_sheltered {
    area = layout.panel_area(roof, panel)
    if is_sheltered { pen.rect(area.left, area.top, area.width, area.height) }
  }

  pen.fill()
}

// Two streams that meet keep to opposite sides of a panel, so that both can be seen. They needn't
// be neighbors, since baffles can take a stream across another.
fn offset_on(roof: Roof, index: Int, panel: Int) -> F64 {
  met = roof.streams[..index].find_where(other => other.panels.has(panel))
  is_left = if met is some(other) { other % 2 == 1 } else { index % 2 == 0 }
  if is_left { -6.0 } else { 6.0 }
}

fn course(roof: Roof, stream: Stream, index: Int) -> List<(F64, F64)> {
  var points = List<(F64, F64)>()
  for row, panel in stream.panels {
    area = layout.panel_area(roof, panel)
    x = area.middle().x + offset_on(roof, index, panel)
    points.push((x, if row == 0 { ridge } else { area.top + 6.0 }))
    points.push((x, if row == roof.rows - 1 { eave - 4.0 } else { area.bottom() - 3.0 }))
  }

  points
}

fn draw_stream(pen: Pen, points: [(F64, F64)], seconds: F64) {
  line(pen, "rgb(70 160 225 / 0.6)", 9.0, points)
  pen.save()
  pen.set_line_dash([11.0, 15.0, 2.0, 12.0])
  pen.line_dash_offset = -seconds * 60.0
  line(pen, "rgb(226 246 255 / 0.85)", 2.5, points)
  pen.restore()
}

// A baffle is an arrow along the foot of its panel, below any tag.
pub fn draw_baffles(pen: Pen, roof: Roof) {
  arrow = [
    (-19.0, -3.0),
    (10.0, -3.0),
    (10.0, -11.0),
    (27.0, 0.0),
    (10.0, 11.0),
    (10.0, 3.0),
    (-19.0, 3.0),
    (-19.0, -3.0),
  ]

  for panel, turn in roof.baffles {
    if turn == :straight { continue }
    area = layout.panel_area(roof, panel)
    shapes.placed(pen, area.middle().x, area.bottom() - 5.0, () => {
      pen.scale(F64(turn.shift), 1)
      line(pen, "#14202e", 4.5, arrow)
      polygon(pen, "#ffffff", arrow)
    })
  }
}

fn draw_gutter(pen: Pen, roof: Roof) {
  whole = layout.roof_area(roof)
  rounded(pen, "#27313c", whole.left - 14.0, ridge - 10.0, whole.width + 28.0, 10.0, 4.0)
  block(pen, "#8397a6", whole.left - 12.0, ridge - 10.0, whole.width + 24.0, 2.0)
  for index, stream in roof.streams {
    (x, _) = course(roof, stream, index)[0]
    top = ridge - 15.0
    polygon(pen, "#a9b8c2", [
      (x - 13.0, top),
      (x + 13.0, top),
      (x + 5.0, ridge + 5.0),
      (x - 5.0, ridge + 5.0),
    ])
    block(pen, "#5db2ec", x - 10.0, top, 20.0, 3.0)
  }
}

// Shelter at a top corner of the roof comes from a tree, and at its middle from the tower's
// gallery.
pub fn draw_shelters(pen: Pen, roof: Roof, seconds: F64, dusk: F64) {
  half = layout.roof_area(roof).right()
  panel_width = layout.panel_area(roof, 0).width
  top_row = roof.is_sheltered[..roof.columns]
  for (side, reach) in [(-1.0, run_length(top_row)), (1.0, run_length(top_row.reversed()))] {
    if reach == 0.0 { continue }
    shapes.placed(pen, side * half, ridge, () => {
      pen.scale(side, 1)
      draw_tree(pen, reach * panel_width, seconds, dusk)
    })
  }

  from_middle = run_length(top_row[roof.columns / 2..])
  if from_middle > 1.0 { draw_gallery(pen, (from_middle - 0.5) * panel_width, dusk) }
}

fn run_length(row: [Bool]) -> F64 { F64(row.find(false) else row.size) }

// The origin is the roof's corner, and the crown leans `reach` over the roof, to the left.
fn draw_tree(pen: Pen, reach: F64, seconds: F64, dusk: F64) {
  bark = blend(0x5b4534, 0x33272e, dusk)
  ground = pavement - ridge
  polygon(pen, bark, [
    (70.0, ground),
    (80.0, 380.0),
    (76.0, 60.0),
    (56.0, -40.0),
    (94.0, 40.0),
    (104.0, 380.0),
    (116.0, ground),
  ])
  line(pen, bark, 11.0, [(84.0, 70.0), (30.0, -36.0), (-reach * 0.5, -60.0)])
  line(pen, bark, 9.0, [(88.0, 110.0), (128.0, 10.0)])

  for layer, (by_day, by_night) in [
    (0x35633c, 0x1b3036), (0x4b7f42, 0x24403c), (0x6d9f4c, 0x335442),
  ] {
    leaves = blend(by_day, by_night, dusk)
    for clump in 0..26 {
      seed = layer * 26 + clump
      x = color.between(-reach * 0.68, 150.0, F64(clump) / 25.0)
      y = -52.0 - F64(layer) * 5.0 + max(x - 20.0, 0.0) * 0.62 - scatter(seed, 1) * (85.0 + x * 0.3)
      sway = (seconds * 1.3 + F64(seed)).sin() * 2.0
      disc(pen, leaves, x + sway, y, 30.0 - F64(layer) * 9.0 + 12.0 * scatter(seed, 2))
    }
  }
}

fn draw_gallery(pen: Pen, half: F64, dusk: F64) {
  stone = blend(0xf8efd9, 0xd8bda4, dusk)
  for post in 0..=12 {
    block(
      pen,
      stone,
      color.between(-half + 4.0, half - 9.0, F64(post) / 12.0),
      ridge - 30.0,
      5.0,
      22.0,
    )
  }

  top = ridge - 46.0
  polygon(pen, blend(0xa65d48, 0x6f4148, dusk), [
    (-half - 8.0, top + 18.0),
    (-44.0, top),
    (44.0, top),
    (half + 8.0, top + 18.0),
  ])
  block(pen, stone, -half, ridge - 12.0, 2.0 * half, 12.0)
}
