// Small helpers for drawing on a canvas.
import browser
import math { tau }

pub type Pen = CanvasRenderingContext2D

pub fn oval(pen: Pen, color: Str, x: F64, y: F64, across: F64, down: F64, tilt: F64 = 0.0) {
  pen.fill_style = color
  pen.begin_path()
  pen.ellipse(x, y, across, down, tilt, 0, tau)
  pen.fill()
}

pub fn line(pen: Pen, color: Str, thickness: F64, points: [(F64, F64)]) {
  outline(pen, points)
  stroke(pen, color, thickness)
}

pub fn polygon(pen: Pen, color: Str, points: [(F64, F64)]) {
  outline(pen, points)
  pen.fill_style = color
  pen.fill()
}

pub fn outline(pen: Pen, points: [(F64, F64)]) {
  pen.begin_path()
  for (x, y) in points { pen.line_to(x, y) }
}

pub fn stroke(pen: Pen, color: Str, thickness: F64) {
  pen.stroke_style = color
  pen.line_width = thickness
  pen.line_cap = :round
  pen.line_join = :round
  pen.stroke()
}

// A number from 0 to 1 that looks random, but is the same in every frame.
pub fn scatter(item: Int, aspect: Int) -> F64 {
  ((F64(item) * 127.1 + F64(aspect) * 311.7).sin() * 43758.5453).floor_mod(1.0)
}
