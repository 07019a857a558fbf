// The few shapes that the whole scene is made from.
import browser
import math { tau }

pub type Pen = CanvasRenderingContext2D

pub fn block(pen: Pen, color: Str, left: F64, top: F64, width: F64, height: F64) {
  pen.fill_style = color
  pen.fill_rect(left, top, width, height)
}

pub fn rounded(pen: Pen, color: Str, left: F64, top: F64, width: F64, height: F64, radius: F64) {
  pen.fill_style = color
  pen.begin_path()
  pen.round_rect(left, top, width, height, radius)
  pen.fill()
}

pub fn disc(pen: Pen, color: Str, x: F64, y: F64, radius: F64) {
  oval(pen, color, x, y, radius, radius)
}

pub fn oval(pen: Pen, color: Str, x: F64, y: F64, radius_x: F64, radius_y: F64) {
  pen.fill_style = color
  pen.begin_path()
  pen.ellipse(x, y, radius_x, radius_y, 0, 0, tau)
  pen.fill()
}

pub fn polygon(pen: Pen, color: Str, corners: [(F64, F64)]) {
  pen.fill_style = color
  trace_path(pen, corners)
  pen.fill()
}

pub fn line(pen: Pen, color: Str, width: F64, points: [(F64, F64)]) {
  pen.stroke_style = color
  pen.line_width = width
  trace_path(pen, points)
  pen.stroke()
}

fn trace_path(pen: Pen, points: [(F64, F64)]) {
  pen.begin_path()
  for (x, y) in points { pen.line_to(x, y) }
}

// Runs `draw` with the origin moved to (x, y).
pub fn placed(pen: Pen, x: F64, y: F64, draw: fn()) {
  pen.save()
  pen.translate(x, y)
  draw()
  pen.restore()
}

// A number from 0 up to 1 that looks random, but is the same in every frame.
pub fn scatter(item: Int, aspect: Int) -> F64 {
  ((F64(item) * 127.1 + F64(aspect) * 311.7).sin() * 43758.5453).floor_mod(1.0)
}
