// Puts the whole picture together, from back to front.
import browser
import ../rules/calendar { hour_of, ticks_per_hour }
import ../rules/year { Year }
import ./aim { Aim }
import ./cast { draw_clods, draw_cock, draw_distant_chicks, draw_steam, draw_young }
import ./easel { Easel }
import ./guides { draw_aim, draw_ripples }
import ./hen { draw_hen }
import ./layout { height, width }
import ./litter { draw_fetched_leaves }
import ./scrub { draw_scrub }
import ./section { draw_heat_map, draw_section, draw_strata, draw_surface }
import ./sky { draw_nightfall, draw_rain, draw_sky }
import ./animation { Animation }

pub fn prepare(easel: Easel) {
  draw_scrub(easel.scrub)
  draw_strata(easel.strata)
}

pub fn draw(easel: Easel, year: Year, tick_share: F64, animation: Animation, aim: Aim?) {
  pen = easel.pen
  hour = hour_of(year.now) + tick_share / F64(ticks_per_hour)
  draw_sky(pen, hour, year.climate.sky(year.day()))
  pen.draw_image(easel.scrub.canvas, 0, 0, width, height)
  draw_distant_chicks(pen, animation, year)
  if year.weather().is_raining { draw_rain(pen, animation.seconds) }
  if animation.glow > 0.0 { draw_heat_map(easel.heat_map, year.mound) }
  draw_steam(pen, animation, year)
  draw_hen(pen, animation, year, hour)
  draw_cock(pen, animation, year)
  draw_section(easel, animation.depths, glow: animation.glow)
  draw_surface(pen, animation.depths, "#f6d9a2", 3.5)
  draw_clods(pen, animation)
  draw_fetched_leaves(pen, animation)
  draw_nightfall(pen, hour)
  draw_young(pen, animation, year)
  if animation.cock.activity == :probing { draw_ripples(pen, animation) }
  if aim is some(aimed) { draw_aim(pen, aimed, animation, year) }
}
