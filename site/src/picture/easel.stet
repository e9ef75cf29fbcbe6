// Keeps a canvas painted, with the layers that its picture is made from.
import browser
import ../rules/ground { row_count }
import ../rules/sand { column_count }
import ./layout
import ./pen { Pen }

pub type Easel {
  // These three are in the picture's units. `pen` is the canvas's, and the layers never change.
  pub readonly pen: Pen,
  pub readonly scrub: Pen,
  pub readonly strata: Pen,
  // This has one pixel for each cell, and is drawn afresh whenever the heat shows.
  pub readonly heat_map: Pen,
  pixels_across: Int,
}

// A browser may reset any canvas at any time, which wipes it and restores its pen's defaults. So
// each pen is given this in place of the default of 10, and keeps it for as long as it's intact.
const telltale_miter_limit = 11.0

// Calls `draw` in every frame, with its time in seconds. `prepare` draws the layers, at first and
// whenever they've had to be made again.
pub fn paint(canvas: HTMLCanvasElement, prepare: fn(Easel), draw: fn(Easel, F64)) {
  var easel: Easel? = none
  loop {
    seconds = await Window.next_frame() / 1000.0
    if easel?.is_usable() != true {
      easel = fit_canvas(canvas)
      if easel is some(blank) { prepare(blank) }
    }

    if easel is some(ready) { draw(ready, seconds) }
  }
}

// Sizes the canvas to suit the screen, and gives it new layers.
fn fit_canvas(canvas: HTMLCanvasElement) -> Easel? {
  pixels_across = pixels_for(canvas)
  scale = F64(pixels_across) / layout.width
  pixels_down = (layout.height * scale).to_int_clamped(1)
  canvas.width = pixels_across
  canvas.height = pixels_down
  pen = try canvas.get_context("2d")
  scrub = try new_layer(pixels_across, pixels_down)
  strata = try new_layer(pixels_across, pixels_down)
  for layer in [pen, scrub, strata] {
    layer.scale(scale, scale)
    layer.miter_limit = telltale_miter_limit
  }

  Easel { pen, scrub, strata, heat_map: try new_layer(column_count, row_count), pixels_across }
}

// It has to be made again once the canvas has changed its size, or it or a layer has been reset.
fn Easel.is_usable(self) -> Bool {
  @pixels_across == pixels_for(@pen.canvas)
    and [@pen, @scrub, @strata].all(layer => layer.miter_limit == telltale_miter_limit)
}

// How many pixels across the canvas needs, to be sharp at its size on the screen.
fn pixels_for(canvas: HTMLCanvasElement) -> Int {
  (F64(canvas.client_width) * window.device_pixel_ratio).to_int_clamped(300, 2000)
}

// A canvas that isn't on the page, on which to prepare part of the picture.
fn new_layer(width: Int, height: Int) -> Pen? {
  canvas = document.create_element("canvas")
  canvas.width = width
  canvas.height = height
  canvas.get_context("2d")
}
