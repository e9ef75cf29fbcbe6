// The hen's daily visit, which is timed by the game's clock so that she pauses when it does.
import browser
import ../rules/clutch { Visit, last_laying_day, visiting_hour }
import ../rules/reading { show_degrees }
import ../rules/year { Year }
import ../words
import ./birds { Pose, draw_adult }
import ./layout { between, width }
import ./pen { Pen, polygon }
import ./animation { Animation }

const offstage_x = width + 70.0
const testing_x = width / 2.0 + 58.0

// These are in hours from the moment of her test.
const arrives = -0.5
const leaves = 1.0
const walk = 1.5

pub fn draw_hen(pen: Pen, animation: Animation, year: Year, hour: F64) {
  time = hour - F64(visiting_hour)
  away = max(max(arrives - time, time - leaves), 0.0) / walk
  if away > 1.0 or year.day() > last_laying_day { return }

  visit = year.visit_on(year.day())
  pose = if away > 0.0 {
    birds.running(hour * 1.2)
  } else if time < 0.0 {
    birds.probing
  } else {
    Pose { ..birds.standing(animation.seconds), is_sitting: visit?.verdict == :laid }
  }

  feet = animation.on_sand(between(testing_x, offstage_x, away))
  draw_adult(pen, feet, if time > leaves { 1.0 } else { -1.0 }, 1.02, pose)
  if visit is some(made) { draw_verdict(pen, made, feet.x, feet.y - 86.0) }
}

fn draw_verdict(pen: Pen, visit: Visit, x: F64, y: F64) {
  remark = "{show_degrees(visit.reading)} {words.hens_remark(visit.verdict)}"
  pen.font = "600 16px system-ui, sans-serif"
  across = pen.measure_text(remark).width + 24.0
  polygon(pen, "#fffaf0", [(x - 7.0, y - 9.0), (x, y), (x + 7.0, y - 9.0)])
  pen.begin_path()
  pen.round_rect(x - across / 2.0, y - 38.0, across, 30, [15.0])
  pen.fill()
  pen.fill_style = if visit.verdict == :laid { "#27682f" } else { "#8c3418" }
  pen.text_align = :center
  pen.fill_text(remark, x, y - 17.5)
}
