// The dunes and mallee trees behind the mound. They never change, so they're drawn just once.
import browser
import ./layout { height, width }
import ./pen { Pen, line, oval, polygon, scatter, stroke }

const near_foliage = ["#4c6244", "#62794f", "#7d9160", "#9aa972"]
const far_foliage = ["#8c9a7e", "#97a385", "#a3ac8c", "#b0b596"]

pub fn draw_scrub(pen: Pen) {
  pen.translate(0, 20)
  draw_dune(pen, "#c9ab9c", 214.0, 0.6)
  for tree in 0..17 {
    x = (F64(tree) + scatter(tree, 10)) * 58.0
    draw_mallee(pen, x, 238.0, 0.16 + 0.14 * scatter(tree, 11), far_foliage)
  }

  draw_dune(pen, "#c9926f", 234.0, 2.4)
  draw_mallee(pen, 205.0, 256.0, 0.5, near_foliage)
  draw_mallee(pen, 800.0, 256.0, 0.58, near_foliage)
  draw_dune(pen, "#b9744e", 252.0, 4.4)
  draw_mallee(pen, 66.0, 274.0, 1.0, near_foliage)
  draw_mallee(pen, 930.0, 276.0, 1.08, near_foliage)
  draw_dune(pen, "#a9633f", 274.0, 1.3)
  for tuft in 0..26 {
    draw_spinifex(pen, scatter(tuft, 12) * width, 256.0 + F64(tuft) * 2.8, 7.0 + F64(tuft) * 0.4)
  }
}

fn draw_dune(pen: Pen, color: Str, y: F64, phase: F64) {
  crest = List.filled_by(83, step => {
    x = F64(step) * 12.0
    (x, y + 5.0 * (x / 130.0 + phase).sin() + 2.0 * (x / 47.0 + phase * 3.0).sin())
  })

  polygon(pen, color, crest + [(width, height), (0.0, height)])
}

// A mallee has no trunk. Its stems fan out from the ground, each with a crown of its own.
fn draw_mallee(pen: Pen, x: F64, y: F64, size: F64, foliage: [Str]) {
  pen.save()
  pen.translate(x, y)
  pen.scale(size, size)
  for stem in [0, 4, 1, 3, 2] {
    seed = x.to_int_clamped() + stem
    lean = F64(stem - 2)
    tip_x = lean * 38.0 + 18.0 * (scatter(seed, 13) - 0.5)
    tip_y = -150.0 + 9.0 * lean * lean + 30.0 * scatter(seed, 14)
    pen.begin_path()
    pen.move_to(lean * 3.0, 8)
    pen.bezier_curve_to(tip_x * 0.6, tip_y * 0.3, tip_x * 0.5, tip_y * 0.7, tip_x, tip_y)
    stroke(pen, if stem % 2 == 0 { "#7b6150" } else { "#b39c85" }, 4.0)
    draw_crown(pen, seed, tip_x, tip_y, foliage)
  }

  pen.restore()
}

// The lighter leaves go on last and highest, where the sun would catch them.
fn draw_crown(pen: Pen, seed: Int, x: F64, y: F64, foliage: [Str]) {
  for layer, color in foliage {
    for leaf in 0..26 {
      angle = 6.3 * scatter(seed + leaf, 15 + layer)
      reach = scatter(seed + leaf, 20 + layer).sqrt() * (34.0 - 3.0 * F64(layer))
      leaf_y = y + angle.sin() * reach * 0.4 - 4.0 * F64(layer)
      oval(pen, color, x + angle.cos() * reach, leaf_y, 8.5, 3.6, tilt: angle)
    }
  }
}

fn draw_spinifex(pen: Pen, x: F64, y: F64, size: F64) {
  for blade in 0..15 {
    angle = (F64(blade) - 7.0) * 0.19
    tip = (x + angle.sin() * size * 1.3, y - angle.cos() * size)
    line(pen, if blade % 2 == 0 { "#b7ad6a" } else { "#8b9057" }, 1.1, [(x, y), tip])
  }
}
