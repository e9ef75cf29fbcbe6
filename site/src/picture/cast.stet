// Everyone and everything that moves about on the sand.
import browser
import ../rules/calendar { is_daytime }
import ../rules/year { Year }
import ./birds { draw_adult }
import ./color { blend, css, heat_color }
import ./layout { Point, between, column_x, surface_y }
import ./pen { Pen, oval, scatter }
import ./stage { Stage, flight_seconds }

fn on_sand(stage: Stage, x: F64) -> Point { Point { x, y: surface_y(stage.depths, x) } }

pub fn draw_cock(pen: Pen, stage: Stage, year: Year) {
  pose = match stage.cock.activity {
    :running => birds.running(stage.seconds)
    :kicking => birds.kicking(stage.seconds)
    :probing => birds.probing
    :standing if is_daytime(year.now) => birds.standing(stage.seconds)
    :standing => birds.sleeping
  }

  draw_adult(pen, on_sand(stage, stage.cock.x), stage.cock.facing, 1.15, pose)
}

// A point on the arc that sand flies along, where `share` goes from 0 to 1.
pub fn along_flight(stage: Stage, from: Int, to: Int, share: F64) -> Point {
  (start, end) = (on_sand(stage, column_x(from)), on_sand(stage, column_x(to)))
  rise = 40.0 + 0.18 * (end.x - start.x).abs()
  Point {
    x: between(start.x, end.x, share),
    y: between(start.y, end.y, share) - 4.0 * rise * share * (1.0 - share),
  }
}

// Each cell flies as a lump, with a spray of grains behind it.
pub fn draw_clods(pen: Pen, stage: Stage) {
  for clod in stage.clods {
    color = css(blend(0xeec688, heat_color(clod.degrees), 0.7 * stage.glow))
    for grain in 0..9 {
      share = max(clod.age / flight_seconds - 0.018 * F64(grain), 0.0)
      at = along_flight(stage, clod.move.from, clod.move.to, share)
      size = if grain == 0 { 7.5 } else { 3.2 - 0.25 * F64(grain) }
      stray = 4.0 * F64(grain) * (scatter(grain, clod.move.to) - 0.5)
      oval(pen, color, at.x, at.y + stray, size, size * 0.8, tilt: share * 6.0)
    }
  }
}
