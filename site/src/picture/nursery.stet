// The eggs in the chamber, and the chicks that come out of them.
import browser
import math { pi, tau }
import ../rules/egg { Egg }
import ./layout { Point, cell_height, center }
import ./pen { Pen, line, oval, polygon, stroke }

pub fn draw_egg(pen: Pen, egg: Egg, seconds: F64) {
  at = center(egg.cell)
  pen.save()
  pen.translate(at.x, at.y)
  oval(pen, "#3a2412b0", 0.0, 0.0, 13.0, 16.5)

  // The ring closes as the egg grows.
  pen.begin_path()
  pen.ellipse(0, 0, 13, 16.5, 0, -pi / 2.0, tau * F64(egg.percent_grown()) / 100.0 - pi / 2.0)
  stroke(pen, "#fffbe8", 2.2)
  if egg.percent_grown() >= 90 { pen.rotate(0.14 * (seconds * 11.0).sin()) }
  oval(pen, "#e3b5a0", 0.0, 0.0, 9.5, 13.0)
  oval(pen, "#f9dccb", -1.0, -1.2, 8.0, 11.4)
  pen.fill_style = "#7a4630"
  pen.font = "bold 11px system-ui, sans-serif"
  pen.text_align = :center
  pen.fill_text("{egg.day()}", 0, 4)
  pen.restore()
}

// Draws a chick on its way up, over the trail of loosened sand that leads from its shell.
pub fn draw_digger(pen: Pen, egg: Egg, row: Int, seconds: F64) {
  shell = center(egg.cell)
  climbed = row - egg.cell.row
  trail = List.filled_by(
    climbed + 1,
    step => (shell.x + 3.0 * (F64(step) * 2.0).sin(), shell.y - cell_height * F64(step)),
  )
  line(pen, "#5a361a55", 13.0, trail)
  polygon(pen, "#f9dccb", broken_shell.map(((x, y)) => (shell.x + x, shell.y + y)))
  (x, y) = trail[climbed]
  oval(pen, "#3a2412b0", x, y, 14.0, 18.0)
  pen.save()
  pen.translate(x, y)
  pen.rotate(-1.0 + 0.15 * (seconds * 9.0).sin())
  draw_chick(pen, Point { x: -2.0, y: 16.0 }, 1.0, 0.95, seconds)
  pen.restore()
}

const broken_shell = [
  (-9.0, 0.0), (-4.0, 4.0), (0.0, -1.0), (4.0, 4.0), (9.0, 0.0), (6.0, 10.0), (0.0, 13.0),
  (-6.0, 10.0),
]

// Its legs go for as long as `seconds` does.
pub fn draw_chick(pen: Pen, feet: Point, facing: F64, size: F64, seconds: F64) {
  pen.save()
  pen.translate(feet.x, feet.y)
  pen.scale(facing * size, size)
  for side in [-1.0, 1.0] {
    foot = side * 5.0 * (seconds * 18.0).cos()
    line(pen, "#57463c", 1.8, [(0.0, -9.0), (foot, -1.0), (foot + 5.0, -1.0)])
  }

  oval(pen, "#e9cf9f", 0.0, -14.0, 11.0, 8.5)
  oval(pen, "#d2ab72", 9.0, -22.0, 6.2, 5.8)
  oval(pen, "#8f6740", -3.0, -16.0, 9.0, 5.5, tilt: -0.2)
  for x in [-8.0, -4.0, 0.0] { line(pen, "#f6ecd6", 1.2, [(x, -18.5), (x + 1.0, -13.0)]) }
  polygon(pen, "#453a35", [(14.0, -24.0), (19.5, -21.0), (14.0, -20.0)])
  oval(pen, "#21160f", 11.0, -23.0, 1.4, 1.4)
  pen.restore()
}
