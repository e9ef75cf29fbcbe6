// Small helpers for drawing on a canvas.
import browser
import math { tau }
import ./layout

pub type Pen = CanvasRenderingContext2D

// A canvas that isn't on the page, on which to prepare part of the picture.
pub fn new_layer(width: Int, height: Int) -> Pen? {
  canvas = document.create_element("canvas")
  canvas.width = width
  canvas.height = height
  canvas.get_context("2d")
}

// How many pixels across the canvas needs, to be sharp at its size on the screen.
fn pixels_for(canvas: HTMLCanvasElement) -> Int {
  (F64(canvas.client_width) * window.device_pixel_ratio).to_int_clamped(300, 2000)
}

// The pens of the canvas and of two layers, all in the picture's units.
pub type Sheets {
  pub readonly pen: Pen,
  pub readonly scrub: Pen,
  pub readonly strata: Pen,
  pixels_across: Int,
}

// A browser may reset any canvas at any time, which wipes it and restores its pen's defaults. So
// each pen is given this in place of the default of 10, and keeps it for as long as it's intact.
const telltale_miter_limit = 11.0

// Sizes the canvas to suit the screen, and gives it new layers.
pub fn fit_canvas(canvas: HTMLCanvasElement) -> Sheets? {
  pixels_across = pixels_for(canvas)
  scale = F64(pixels_across) / layout.width
  pixels_down = (layout.height * scale).to_int_clamped(1)
  canvas.width = pixels_across
  canvas.height = pixels_down
  pen = try canvas.get_context("2d")
  scrub = try new_layer(pixels_across, pixels_down)
  strata = try new_layer(pixels_across, pixels_down)
  for layer in [pen, scrub, strata] {
    layer.scale(scale, scale)
    layer.miter_limit = telltale_miter_limit
  }

  Sheets { pen, scrub, strata, pixels_across }
}

// They have to be made again once the canvas has changed its size, or any of them has been reset.
pub fn Sheets.are_usable(self) -> Bool {
  @pixels_across == pixels_for(@pen.canvas)
    and [@pen, @scrub, @strata].all(layer => layer.miter_limit == telltale_miter_limit)
}

pub fn oval(pen: Pen, color: Str, x: F64, y: F64, across: F64, down: F64, tilt: F64 = 0.0) {
  pen.fill_style = color
  pen.begin_path()
  pen.ellipse(x, y, across, down, tilt, 0, tau)
  pen.fill()
}

pub fn line(pen: Pen, color: Str, thickness: F64, points: [(F64, F64)]) {
  outline(pen, points)
  stroke(pen, color, thickness)
}

pub fn polygon(pen: Pen, color: Str, points: [(F64, F64)]) {
  outline(pen, points)
  pen.fill_style = color
  pen.fill()
}

pub fn outline(pen: Pen, points: [(F64, F64)]) {
  pen.begin_path()
  for (x, y) in points { pen.line_to(x, y) }
}

pub fn stroke(pen: Pen, color: Str, thickness: F64) {
  pen.stroke_style = color
  pen.line_width = thickness
  pen.line_cap = :round
  pen.line_join = :round
  pen.stroke()
}

// A number from 0 to 1 that looks random, but is the same in every frame.
pub fn scatter(item: Int, aspect: Int) -> F64 {
  ((F64(item) * 127.1 + F64(aspect) * 311.7).sin() * 43758.5453).floor_mod(1.0)
}
