// Everyone and everything that moves about on the sand.
import browser
import ../rules/calendar { is_daytime }
import ../rules/year { Year }
import ./birds { draw_adult }
import ./color { blend, css, heat_color }
import ./layout { Point, between, column_x }
import ./nursery { draw_chick, draw_digger, draw_egg }
import ./pen { Pen, oval, scatter }
import ./animation { Animation, flight_seconds }

pub fn draw_cock(pen: Pen, animation: Animation, year: Year) {
  pose = match animation.cock.activity {
    :running => birds.running(animation.seconds)
    :kicking => birds.kicking(animation.seconds)
    :probing => birds.probing
    :standing if is_daytime(year.now) => birds.standing(animation.seconds)
    :standing => birds.sleeping
  }

  draw_adult(pen, animation.on_sand(animation.cock.x), animation.cock.facing, 1.15, pose)
}

// A point on the arc that sand flies along, where `share` goes from 0 to 1.
pub fn along_flight(animation: Animation, from: Int, to: Int, share: F64) -> Point {
  (start, end) = (animation.on_sand(column_x(from)), animation.on_sand(column_x(to)))
  rise = 40.0 + 0.18 * (end.x - start.x).abs()
  Point {
    x: between(start.x, end.x, share),
    y: between(start.y, end.y, share) - 4.0 * rise * share * (1.0 - share),
  }
}

// Each cell flies as a lump, with a spray of grains behind it.
pub fn draw_clods(pen: Pen, animation: Animation) {
  for clod in animation.clods {
    color = css(blend(0xeec688, heat_color(clod.degrees), 0.7 * animation.glow))
    for grain in 0..9 {
      share = max(clod.age / flight_seconds - 0.018 * F64(grain), 0.0)
      at = along_flight(animation, clod.move.from, clod.move.to, share)
      size = if grain == 0 { 7.5 } else { 3.2 - 0.25 * F64(grain) }
      stray = 4.0 * F64(grain) * (scatter(grain, clod.move.to) - 0.5)
      oval(pen, color, at.x, at.y + stray, size, size * 0.8, tilt: share * 6.0)
    }
  }
}

pub fn draw_young(pen: Pen, animation: Animation, year: Year) {
  for egg in year.clutch.eggs {
    if egg.stage == :growing { draw_egg(pen, egg, animation.seconds) }
  }

  for egg in year.clutch.eggs {
    :digging(row) = egg.stage else continue

    // He may have just dug the sand away from round it.
    draw_digger(pen, egg, min(row, year.mound.top(egg.cell.column).row), animation.seconds)
  }

  for runner in animation.runners {
    draw_chick(pen, animation.on_sand(runner.x), runner.facing, 1.15, animation.seconds)
  }
}

// The chicks that have left potter about on the dunes, to either side of the mound.
pub fn draw_distant_chicks(pen: Pen, animation: Animation, year: Year) {
  for chick in 0..year.clutch.chick_count() - animation.runners.size {
    home =
      (if chick % 2 == 0 { 50.0 } else { 730.0 }) + (F64(chick / 2) * 77.0 + 100.0).floor_mod(210.0)
    phase = animation.seconds * 0.4 + 6.0 * scatter(chick, 40)
    feet = Point { x: home + 20.0 * phase.sin(), y: 266.0 + 12.0 * scatter(chick, 41) }
    draw_chick(pen, feet, if phase.cos() < 0.0 { -1.0 } else { 1.0 }, 0.7, phase)
  }
}

// The leaves make the mound steam in cold air, which is the one sign of heat that needs no beak.
pub fn draw_steam(pen: Pen, animation: Animation, year: Year) {
  chill = ((20.0 - year.weather().air) / 10.0).clamp(0.0, 1.0)
  for puff in 0..30 {
    age = (animation.seconds * 0.16 + scatter(puff, 42)).floor_mod(1.0)
    vent = animation.on_sand(between(400.0, 600.0, scatter(puff, 43)))
    size = 5.0 + 20.0 * age
    pen.global_alpha = 0.5 * chill * year.mound.compost.vigor() * age * (1.0 - age).powi(2)
    oval(pen, "#ffffff", vent.x + 30.0 * age * age, vent.y - 90.0 * age, size, size)
  }

  pen.global_alpha = 1
}
