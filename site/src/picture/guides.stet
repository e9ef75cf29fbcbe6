// Marks that show what the pointer is about to do, and what his beak has found.
import browser
import math { tau }
import ../rules/ground { chamber_heart }
import ../rules/sand { Move }
import ../rules/year { Year }
import ./aim { Aim }
import ./cast { along_flight }
import ./layout { center, width }
import ./pen { Pen, oval, polygon, stroke }
import ./animation { Animation, probing_seconds }

pub fn draw_aim(pen: Pen, aim: Aim, animation: Animation, year: Year) {
  label = aim.tag(year) else return
  match aim {
    :probe => draw_tag(pen, label, width / 2.0, center(chamber_heart).y + 60.0)
    :kick(move) => draw_kick(pen, move, animation, label)
  }
}

fn draw_kick(pen: Pen, move: Move, animation: Animation, label: Str) {
  dots = 8 + (move.to - move.from).abs()
  for dot in 0..dots {
    share = (F64(dot) + (animation.seconds * 2.0).floor_mod(1.0)) / F64(dots)
    at = along_flight(animation, move.from, move.to, share)
    oval(pen, "#1b141288", at.x, at.y, 4.0, 4.0)
    oval(pen, "#fffaf0", at.x, at.y, 2.8, 2.8)
  }

  end = along_flight(animation, move.from, move.to, 1.0)
  polygon(pen, "#fffaf0", [
    (end.x - 9.0, end.y - 14.0),
    (end.x + 9.0, end.y - 14.0),
    (end.x, end.y),
  ])
  start = along_flight(animation, move.from, move.to, 0.0)
  draw_tag(pen, label, start.x, start.y + 42.0)
}

fn draw_tag(pen: Pen, label: Str, x: F64, y: F64) {
  pen.font = "14px system-ui, sans-serif"
  across = pen.measure_text(label).width + 20.0
  left = (x - across / 2.0).clamp(4.0, width - across - 4.0)
  pen.fill_style = "#1b1412d0"
  pen.begin_path()
  pen.round_rect(left, y - 12.0, across, 24, [12.0])
  pen.fill()
  pen.fill_style = "#fffaf0"
  pen.text_align = :left
  pen.fill_text(label, left + 10.0, y + 5.0)
}

// Rings spread from the heart of the chamber while his beak is in the sand.
pub fn draw_ripples(pen: Pen, animation: Animation) {
  heart = center(chamber_heart)
  left = (animation.cock.busy_for / probing_seconds).clamp(0.0, 1.0)
  for reach in [30.0, 60.0, 90.0] {
    pen.begin_path()
    pen.ellipse(heart.x, heart.y, 1.6 * reach * (1.0 - left), reach * (1.0 - left), 0, 0, tau)
    stroke(pen, "rgb(255 250 240 / {left})", 2.5)
  }
}
