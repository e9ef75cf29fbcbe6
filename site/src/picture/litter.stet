// The loads of leaves: in piles in the scrub, in the pit, or on their way between them.
import browser
import ../rules/compost { most_loads }
import ../rules/ground { Cell, ground_rows, material_at }
import ../rules/sand { column_count, middle }
import ./layout { Point, between, cell_height, cell_width, center, surface_y, width }
import ./pen { Pen, oval, scatter }
import ./animation { Animation, settling_seconds }

const shades = ["#8a5a26", "#c98a36", "#5e3b1b", "#8b8438", "#b5622a", "#dba850"]
const leaves_per_load = 110
const scrub_floor_y = 284.0

// The pit fills from the bottom.
const pit_cells = List
  .filled_by(column_count * ground_rows, n => Cell {
    column: n % column_count,
    row: n / column_count,
  })
  .filter(cell => material_at(cell) == :leaves)
  .sorted_by(cell => (cell.row, (cell.column - middle).abs()))

// The fraction of `loads_in_pit` is how far the next load has flown.
pub fn draw_litter(pen: Pen, depths: [F64], loads: Int, loads_in_pit: F64) {
  for leaf in 0..loads * leaves_per_load {
    // A load's leaves set off one after another.
    share =
      (1.6 * (loads_in_pit - F64(leaf / leaves_per_load)) - 0.6 * scatter(leaf, 50)).clamp(0.0, 1.0)
    draw_flying_leaf(pen, leaf, in_scrub(leaf, depths), in_pit(leaf), share)
  }
}

// The load that he's fetching during a year, and those that are settling in among the rest.
pub fn draw_fetched_leaves(pen: Pen, animation: Animation) {
  for leaf in 0..leaves_per_load {
    if animation.cock.has_load {
      flutter = 0.5 * (20.0 * animation.seconds + F64(leaf)).sin()
      draw_leaf(pen, leaf, at_his_heels(leaf, animation, animation.cock.x), flutter)
    }

    for shower in animation.showers {
      done = shower.age / settling_seconds
      share = (2.2 * done - 0.6 * scatter(leaf, 50)).clamp(0.0, 1.0)
      start = at_his_heels(leaf, animation, shower.x)
      pen.global_alpha = min(4.0 * (1.0 - done), 1.0)
      draw_flying_leaf(pen, leaf, start, in_pit(leaf * most_loads), share)
      pen.global_alpha = 1
    }
  }
}

fn draw_flying_leaf(pen: Pen, leaf: Int, start: Point, end: Point, share: F64) {
  rise = 4.0 * (110.0 + 70.0 * scatter(leaf, 51)) * share * (1.0 - share)
  at = Point { x: between(start.x, end.x, share), y: between(start.y, end.y, share) - rise }
  draw_leaf(pen, leaf, at, 6.3 * share)
}

pub fn draw_leaf(pen: Pen, leaf: Int, at: Point, spin: F64) {
  tilt = 1.8 * (scatter(leaf, 52) - 0.5) + spin
  oval(pen, shades[leaf % shades.size], at.x, at.y, 8.5, 2.9, tilt: tilt)
}

// Each load has a pile of its own. It lies on the sand, if that would otherwise hide it.
fn in_scrub(leaf: Int, depths: [F64]) -> Point {
  load = leaf / leaves_per_load
  lift = scatter(leaf, 53).powi(2)
  inset = 38.0 + 54.0 * F64(load / 2) + 38.0 * (scatter(leaf, 54) - 0.5) * (1.0 - lift).sqrt()
  x = if load % 2 == 0 { inset } else { width - inset }
  Point { x, y: min(scrub_floor_y, surface_y(depths, x) - 5.0) - 26.0 * lift }
}

fn at_his_heels(leaf: Int, animation: Animation, his_x: F64) -> Point {
  lift = scatter(leaf, 53).powi(2)
  under = animation.on_sand(his_x + 62.0 + 60.0 * (scatter(leaf, 54) - 0.5) * (1.0 - lift).sqrt())
  Point { ..under, y: under.y - 5.0 - 24.0 * lift }
}

fn in_pit(leaf: Int) -> Point {
  room = most_loads * leaves_per_load
  at = center(pit_cells[leaf % room * pit_cells.size / room])
  Point {
    x: at.x + 0.85 * cell_width * (scatter(leaf, 55) - 0.5),
    y: at.y + 0.85 * cell_height * (scatter(leaf, 56) - 0.5),
  }
}
