// The cut through the ground: earth, leaves and sand, and the heat in them.
import browser
import ../rules/ground { Cell, chamber_reach, ground_rows, material_at, pit_reach, row_count }
import ../rules/mound { Mound }
import ../rules/sand { column_count }
import ./color { css, heat_color }
import ./easel { Easel }
import ./layout {
  cell_height, cell_width, center, column_x, ground_y, height, row_y, surface_y, width,
}
import ./pen { Pen, line, oval, polygon, scatter, stroke }

const sand_shades = ["#e9bd7e", "#e5b777", "#ecc388", "#e2b272"]
const leaf_shades = ["#6d4a24", "#87652c", "#20150c", "#5c5a2a", "#a0712f"]

// Draws the ground with sand heaped to the top of the picture. Each frame cuts the mound's real
// shape out of that.
pub fn draw_strata(pen: Pen, has_leaves: Bool = true) {
  pen.fill_style = "#d5a465"
  pen.fill_rect(0, 0, width, ground_y)
  draw_earth(pen)
  polygon(pen, "#382514", bowl(pit_reach))
  for cell in cells() {
    if has_leaves and material_at(cell) == :leaves { draw_leaves(pen, cell) }
  }

  polygon(pen, "#d5a465", bowl(chamber_reach))
  for cell in cells() {
    if material_at(cell) == :sand { draw_sand(pen, cell) }
  }
}

fn cells() -> List<Cell> {
  List.filled_by(column_count * row_count, n => Cell { column: n / row_count, row: n % row_count })
}

// The outline of a hollow in the ground, from how far it reaches in each row.
fn bowl(reaches: [Int]) -> List<(F64, F64)> {
  var side = List<(F64, F64)>()
  for row, reach in reaches {
    if reach < 0 { continue }
    across = (F64(reach) + 0.5) * cell_width
    if side.is_empty() {
      side.push((across - cell_width / 2.0, row_y(row) + cell_height / 2.0))
    }

    side.push((across, row_y(row)))
    if row == ground_rows - 1 { side.push((across + cell_width / 2.0, ground_y)) }
  }

  side.reversed().map(((across, y)) => (width / 2.0 - across, y))
    + side.map(((across, y)) => (width / 2.0 + across, y))
}

fn draw_earth(pen: Pen) {
  earth = pen.create_linear_gradient(0, ground_y, 0, height)
  earth.add_color_stop(0, "#94502f")
  earth.add_color_stop(1, "#552b1d")
  pen.fill_style = earth
  pen.fill_rect(0, ground_y, width, height - ground_y)
  for stone in 0..260 {
    (x, y) = (scatter(stone, 30) * width, ground_y + 8.0 + scatter(stone, 31) * 150.0)
    size = 1.0 + 6.0 * scatter(stone, 32).powi(4)
    oval(pen, if stone % 3 == 0 { "#d9a27755" } else { "#2e150d55" }, x, y, size * 1.5, size)
  }

  for root in 0..8 {
    x = if root < 4 { 66.0 } else { 930.0 }
    lean = F64(root % 4) - 1.5
    points = List.filled_by(
      7,
      step => (
        x + lean * F64(step + 1) * 9.0 + 10.0 * scatter(root, step),
        ground_y + 1.0 + F64(step) * (19.0 - 5.0 * lean.abs()),
      ),
    )
    line(pen, "#d2a77c77", 2.0, points)
  }
}

fn draw_leaves(pen: Pen, cell: Cell) {
  for leaf, shade in leaf_shades {
    (x, y) = somewhere_in(cell, leaf)
    oval(pen, shade, x, y, 10.0, 2.4, tilt: (x * y).floor_mod(1.6) - 0.8)
  }
}

// Loose sand is drawn as tiles, so that its cells can be counted.
fn draw_sand(pen: Pen, cell: Cell) {
  if cell.row >= ground_rows {
    at = center(cell)
    pen.fill_style = sand_shades[(scatter(cell.column, cell.row) * 4.0).to_int_clamped(0, 3)]
    pen.begin_path()
    pen.round_rect(at.x - 11.5, at.y - 9.5, cell_width - 1.0, cell_height - 1.0, [4.0])
    pen.fill()
  }

  for grain in 0..10 {
    (x, y) = somewhere_in(cell, grain)
    pen.fill_style = if grain % 2 == 0 { "#fff1cf99" } else { "#96602f66" }
    pen.fill_rect(x, y, 1.3, 1.3)
  }
}

fn somewhere_in(cell: Cell, item: Int) -> (F64, F64) {
  at = center(cell)
  seed = cell.column * row_count + cell.row
  (
    at.x + cell_width * (scatter(seed, 2 * item) - 0.5),
    at.y + cell_height * (scatter(seed, 2 * item + 1) - 0.5),
  )
}

// Gives each cell of the mound one pixel, which the browser smooths as it stretches them over the
// picture. The air has the color of the sand below it, so that nothing else is smoothed into the
// surface.
pub fn draw_heat_map(pen: Pen, mound: Mound) {
  pen.clear_rect(0, 0, column_count, row_count)
  for column in 0..column_count {
    top = mound.top(column).row
    for row in 0..=top {
      if material_at(Cell { column, row }) == :earth { continue }
      y = row_count - 1 - row
      pen.fill_style = css(heat_color(mound.heat.at(Cell { column, row })))
      if row == top { pen.fill_rect(column, 0, 1, y + 1) } else { pen.fill_rect(column, y, 1, 1) }
    }
  }
}

// Draws the ground and the sand. `glow` is how plainly their heat shows, from 0 to 1.
pub fn draw_section(easel: Easel, depths: [F64], glow: F64 = 0.0) {
  pen = easel.pen
  pen.save()
  clip_to_ground(pen, depths)
  pen.draw_image(easel.strata.canvas, 0, 0, width, height)
  if glow > 0.0 {
    map_height = F64(row_count) * cell_height

    // The first coat keeps the texture of what's under it, and the second brightens the leaves.
    pen.global_composite_operation = :color
    for strength in [0.8, 0.55] {
      pen.global_alpha = glow * strength
      pen.draw_image(easel.heat_map.canvas, 0, height - map_height, width, map_height)
      pen.global_composite_operation = :source_over
    }
  }

  pen.restore()
}

pub fn draw_surface(pen: Pen, depths: [F64], color: Str, thickness: F64) {
  trace_surface(pen, depths)
  stroke(pen, color, thickness)
}

fn clip_to_ground(pen: Pen, depths: [F64]) {
  trace_surface(pen, depths)
  pen.line_to(width, height)
  pen.line_to(0, height)
  pen.clip()
}

// Runs along the tops of the columns, rounding off each corner.
fn trace_surface(pen: Pen, depths: [F64]) {
  pen.begin_path()
  pen.move_to(0, surface_y(depths, 0.0))
  for column in 0..column_count {
    (x, edge) = (column_x(column), column_x(column) + cell_width / 2.0)
    pen.quadratic_curve_to(x, surface_y(depths, x), edge, surface_y(depths, edge))
  }
}
