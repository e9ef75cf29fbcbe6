// Puts the whole picture together, from back to front.
import browser
import ../rules/calendar { hour_of, ticks_per_hour }
import ../rules/ground { row_count }
import ../rules/sand { column_count }
import ../rules/year { Year }
import ./aim { Aim }
import ./cast { draw_clods, draw_cock, draw_distant_chicks, draw_steam, draw_young }
import ./guides { draw_aim, draw_ripples }
import ./hen { draw_hen }
import ./layout { height, width }
import ./litter { draw_fetched_leaves }
import ./pen { Pen, Sheets, fit_canvas, new_layer }
import ./scrub { draw_scrub }
import ./section { draw_heat_map, draw_section, draw_strata }
import ./sky { draw_nightfall, draw_rain, draw_sky }
import ./animation { Animation }

pub type Easel { pub readonly sheets: Sheets, heat_map: Pen }

// Sizes the canvas, and prepares the layers that never change.
pub fn Easel.set_up(canvas: HTMLCanvasElement) -> Easel? {
  sheets = try fit_canvas(canvas)
  draw_scrub(sheets.scrub)
  draw_strata(sheets.strata)
  Easel { sheets, heat_map: try new_layer(column_count, row_count) }
}

pub fn Easel.draw(self, year: Year, tick_share: F64, animation: Animation, aim: Aim?) {
  pen = @sheets.pen
  hour = hour_of(year.now) + tick_share / F64(ticks_per_hour)
  draw_sky(pen, hour, year.climate.sky(year.day()))
  pen.draw_image(@sheets.scrub.canvas, 0, 0, width, height)
  draw_distant_chicks(pen, animation, year)
  if year.weather().is_raining { draw_rain(pen, animation.seconds) }
  if animation.glow > 0.0 { draw_heat_map(@heat_map, year.mound) }
  draw_steam(pen, animation, year)
  draw_hen(pen, animation, year, hour)
  draw_cock(pen, animation, year)
  draw_section(pen, animation.depths, @sheets.strata, @heat_map, animation.glow)
  draw_clods(pen, animation)
  draw_fetched_leaves(pen, animation)
  draw_nightfall(pen, hour)
  draw_young(pen, animation, year)
  if animation.cock.activity == :probing { draw_ripples(pen, animation) }
  if aim is some(aimed) { draw_aim(pen, aimed, animation, year) }
}
