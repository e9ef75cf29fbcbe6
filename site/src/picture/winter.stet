// The picture in winter: frost on the scrub, leaves coming down, and the pit that he's filling.
import browser
import ../rules/life { Life }
import ./birds { draw_adult }
import ./easel { Easel }
import ./layout { Point, between, ground_y, height, surface_y, width }
import ./litter { draw_leaf, draw_litter }
import ./pen { Pen, oval, scatter }
import ./scrub { draw_scrub }
import ./section { draw_section, draw_strata, draw_surface }
import ./sky { draw_winter_sky }

const loads_per_second = 1.1

pub fn prepare(easel: Easel) {
  draw_scrub(easel.scrub)
  draw_strata(easel.strata, has_leaves: false)
  chill(easel.scrub, "#dbe7f299")
  chill(easel.strata, "#9db4d633")
}

// Tints just what has been drawn on a layer.
fn chill(layer: Pen, color: Str) {
  layer.global_composite_operation = :source_atop
  layer.fill_style = color
  layer.fill_rect(0, 0, width, height)
}

// The loads that are drawn in the pit follow the choice, one at a time. He hurries if he's behind.
pub fn fill_toward(loads_in_pit: F64, chosen: Int, seconds: F64) -> F64 {
  step = loads_per_second * seconds * max((F64(chosen) - loads_in_pit).abs(), 1.0)
  F64(chosen).clamp(loads_in_pit - step, loads_in_pit + step)
}

pub fn draw(easel: Easel, life: Life, loads_in_pit: F64, seconds: F64) {
  chosen = life.choice else return
  pen = easel.pen
  depths = life.year.mound.sand.depths.map(depth => F64(depth))
  draw_winter_sky(pen, seconds)
  pen.draw_image(easel.scrub.canvas, 0, 0, width, height)
  draw_leaf_fall(pen, seconds)
  draw_sweeper(pen, depths, F64(chosen) - loads_in_pit, seconds)
  draw_section(easel, depths)
  draw_frost(pen, depths, seconds)
  draw_litter(pen, depths, life.scrub(), loads_in_pit)
}

fn draw_leaf_fall(pen: Pen, seconds: F64) {
  for leaf in 0..18 {
    age = (seconds * 0.11 + scatter(leaf, 60)).floor_mod(1.0)
    sway = (14.0 * age + F64(leaf)).sin()
    tree_x = if leaf % 2 == 0 { 66.0 } else { 930.0 }
    x = tree_x + 190.0 * (scatter(leaf, 61) - 0.5) + 12.0 * sway
    pen.global_alpha = min(10.0 * age * (1.0 - age), 1.0)
    draw_leaf(pen, leaf, Point { x, y: between(160.0, 290.0, age) }, sway)
  }

  pen.global_alpha = 1
}

// `owed` is how many loads he has yet to bring in, or below 0, to throw out. He kicks backward.
fn draw_sweeper(pen: Pen, depths: [F64], owed: F64, seconds: F64) {
  x = 365.0
  pose = if owed == 0.0 { birds.standing(seconds) } else { birds.kicking(seconds) }
  draw_adult(
    pen,
    Point { x, y: surface_y(depths, x) },
    if owed > 0.0 { -1.0 } else { 1.0 },
    1.15,
    pose,
  )
}

fn draw_frost(pen: Pen, depths: [F64], seconds: F64) {
  draw_surface(pen, depths, "#f3f8ff", 5.0)
  for glint in 0..70 {
    x = scatter(glint, 62) * width
    size = 1.1 + 0.9 * (2.0 * seconds + F64(glint)).sin()
    oval(pen, "#ffffff", x, surface_y(depths, x) + 3.0 + 12.0 * scatter(glint, 63), size, size)
  }
}
