// Where things are in the scene. x is 0 at the middle of the hall, and y runs down to the street.
import ../rules/roof { Roof }
import ./color { between }

pub const ridge = 190.0
pub const eave = 574.0
pub const pavement = 684.0
pub const bottom = 720.0

// This much is always in view. A canvas of another shape shows more of the town or of the sky.
const least_width = 760.0

pub data Point { x: F64, y: F64 }
pub data Area { left: F64, top: F64, width: F64, height: F64 }

pub fn Area.right(self) -> F64 { @left + @width }
pub fn Area.bottom(self) -> F64 { @top + @height }
pub fn Area.middle(self) -> Point { Point { x: @left + @width / 2.0, y: @top + @height / 2.0 } }

// The part of the scene that a canvas of this size shows.
pub fn in_view(width: F64, height: F64) -> Area {
  scale = min(width / least_width, height / bottom)
  (across, down) = (width / scale, height / scale)
  Area { left: -across / 2.0, top: bottom - down, width: across, height: down }
}

pub fn roof_area(roof: Roof) -> Area {
  panel_height = (eave - ridge) / F64(roof.rows)
  width = min(1.125 * panel_height * F64(roof.columns), 650.0)
  Area { left: -width / 2.0, top: ridge, width, height: eave - ridge }
}

pub fn panel_area(roof: Roof, panel: Int) -> Area {
  whole = roof_area(roof)
  (width, height) = (whole.width / F64(roof.columns), whole.height / F64(roof.rows))
  left = whole.left + width * F64(panel % roof.columns)
  Area { left, top: ridge + height * F64(panel / roof.columns), width, height }
}

// The panel under a point on a canvas of this size.
pub fn panel_at(roof: Roof, point: Point, width: F64, height: F64) -> Int? {
  seen = in_view(width, height)
  whole = roof_area(roof)
  across = (seen.left + point.x / width * seen.width - whole.left) / whole.width
  down = (seen.top + point.y / height * seen.height - whole.top) / whole.height
  column = try (across * F64(roof.columns)).floor().to_int(0, roof.columns - 1)
  row = try (down * F64(roof.rows)).floor().to_int(0, roof.rows - 1)
  row * roof.columns + column
}

// The panels under a straight line on a canvas of this size, in the order that it crosses them.
pub fn panels_along(roof: Roof, from: Point, to: Point, width: F64, height: F64) -> List<Int> {
  pixels = max((to.x - from.x).abs(), (to.y - from.y).abs()).ceil().to_int_clamped(1, 8192)
  var panels = List<Int>()
  for pixel in 0..=pixels {
    done = F64(pixel) / F64(pixels)
    point = Point { x: between(from.x, to.x, done), y: between(from.y, to.y, done) }
    panel = panel_at(roof, point, width, height) else continue
    if panels.last() != panel { panels.push(panel) }
  }

  panels
}
