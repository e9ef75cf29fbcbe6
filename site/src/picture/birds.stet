// A malleefowl, drawn facing right with its feet at the origin.
import browser
import ./layout { Point }
import ./pen { Pen, line, oval, polygon, stroke }

// `lean` tips the body forward and `bow` lowers the neck, both in radians. `stride` swings the legs
// apart, and `kick` throws one of them back.
pub data Pose {
  lean: F64 = 0.0,
  bow: F64 = 0.0,
  stride: F64 = 0.0,
  kick: F64 = 0.0,
  is_sitting: Bool = false,
  is_asleep: Bool = false,
}

pub const probing = Pose { lean: 0.6, bow: 1.35, stride: 0.2 }
pub const sleeping = Pose { bow: -0.75, is_sitting: true, is_asleep: true }

pub fn standing(seconds: F64) -> Pose { Pose { bow: 0.1 * (seconds * 1.3).sin(), stride: 0.2 } }

pub fn running(seconds: F64) -> Pose {
  Pose { lean: 0.12, bow: 0.35, stride: 0.7 * (seconds * 16.0).sin() }
}

pub fn kicking(seconds: F64) -> Pose {
  Pose { lean: 0.35, bow: 0.3, kick: 0.6 + 0.8 * (seconds * 34.0).sin() }
}

pub fn draw_adult(pen: Pen, feet: Point, facing: F64, size: F64, pose: Pose) {
  pen.save()
  pen.translate(feet.x, feet.y)
  pen.scale(facing * size, size)
  if not pose.is_sitting {
    draw_leg(pen, "#3f3b3d", -pose.stride)
    draw_leg(pen, "#5b5658", pose.stride + pose.kick)
  }

  pen.translate(0.0, if pose.is_sitting { -15.0 } else { -35.0 })
  pen.rotate(pose.lean)
  draw_tail(pen)
  oval(pen, "#eadcc0", 0.0, 0.0, 30.0, 18.0)
  draw_neck(pen, pose)
  draw_wing(pen)
  pen.restore()
}

fn draw_leg(pen: Pen, color: Str, swing: F64) {
  pen.save()
  pen.translate(0, -24)
  pen.rotate(swing)
  line(pen, color, 4.0, [(0.0, 0.0), (-3.0, 10.0), (0.0, 22.0)])
  line(pen, color, 2.4, [(-6.0, 23.0), (11.0, 23.5), (0.0, 22.0), (9.0, 20.0)])
  pen.restore()
}

fn draw_tail(pen: Pen) {
  polygon(pen, "#8c6a48", [
    (-16.0, -14.0), (-54.0, 0.0), (-55.0, 7.0), (-50.0, 12.0), (-18.0, 10.0),
  ])
  for bar in 0..4 {
    (x, top) = (-33.0 - 6.0 * F64(bar), -6.5 + 2.2 * F64(bar))
    line(pen, "#35271e", 2.0, [(x, top), (x + 2.0, 10.0)])
    line(pen, "#f1e4c8", 1.0, [(x - 2.0, top + 1.0), (x, 10.5)])
  }
}

// Each feather is barred in white, black and chestnut, and overlaps the one behind it.
fn draw_wing(pen: Pen) {
  oval(pen, "#7c5c40", -5.0, -5.0, 26.0, 14.0, tilt: -0.12)
  for rank, feathers in [1, 2, 3, 4, 4, 3] {
    for feather in 0..feathers {
      x = -26.0 + 7.2 * F64(rank)
      y = -F64(rank) * 1.5 + 6.4 * (F64(feather) - F64(feathers - 1) / 2.0)
      for bar, color in ["#f6ecd6", "#2d211a", "#b4682f", "#96816a"] {
        oval(pen, color, x + 1.7 * F64(bar), y, 5.2 - 0.3 * F64(bar), 3.9, tilt: -0.2)
      }
    }
  }
}

fn draw_neck(pen: Pen, pose: Pose) {
  oval(pen, "#9c9c9b", 19.0, -2.0, 13.0, 13.5)
  line(pen, "#26211f", 2.6, [(29.5, -8.0), (31.0, -1.0), (28.0, 6.0)])
  pen.save()
  pen.translate(20, -5)
  pen.rotate(pose.bow)
  polygon(pen, "#9c9c9b", [
    (-10.0, -4.0), (1.0, -17.0), (3.0, -28.0), (14.0, -25.0), (11.0, -14.0), (11.0, 2.0),
  ])
  oval(pen, "#8d8e90", 10.0, -28.0, 8.0, 6.6)
  oval(pen, "#d59a5d", 12.0, -23.5, 4.4, 3.0, tilt: -0.6)
  line(pen, "#26211f", 2.4, [(11.0, -19.0), (9.8, -12.0), (10.0, -1.0)])
  line(pen, "#4e4845", 2.8, [(14.0, -32.6), (8.0, -34.0), (1.5, -32.0)])
  polygon(pen, "#35302f", [(16.5, -30.5), (22.0, -28.6), (25.0, -25.4), (16.5, -25.4)])
  draw_eye(pen, pose.is_asleep)
  pen.restore()
}

fn draw_eye(pen: Pen, is_shut: Bool) {
  if is_shut {
    pen.begin_path()
    pen.arc(12, -30, 2.2, 0.3, 2.8)
    stroke(pen, "#26211f", 1.0)
  } else {
    oval(pen, "#dfe3e4", 12.0, -29.0, 2.8, 2.6)
    oval(pen, "#21160f", 12.3, -29.0, 1.8, 1.8)
  }
}
