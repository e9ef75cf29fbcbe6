// What he knows of the chamber, and what he makes of it.
import ../advice { advise, is_teaching }
import ../game
import ../picture/color { heat_color }
import ../rules/calendar { at }
import ../rules/clutch { last_laying_day, visiting_hour }
import ../rules/outlook { at_next_visit }
import ./degrees { Degrees }

pub view ChamberView() {
  // The last day on which a hint was asked for.
  var hinted_day: Int? = none

  live counsel = advise(game.year, game.expected)
  live has_hen_been = game.year.now >= at(game.year.day(), visiting_hour)
  live noon = if @has_hen_been { "noon tomorrow" } else { "noon" }

  task begin_afresh {
    restart on game.take_ups

    @hinted_day = none
  }

  <section class="panel chamber">
    <h2>
      "The chamber"
      <span class="reading">
        if game.year.senses_heat() { <Degrees reading={game.year.mound.chamber()}/> } else { "?" }
      </span>
    </h2>
    <p class="advice">
      {@counsel.outlook}
      if @counsel.hint is some(hint) {
        " "
        if is_teaching(game.year.day()) or @hinted_day == game.year.day() {
          <b>{hint}</b>
        } else {
          <button class="link" on.click={@hinted_day = game.year.day()}>"Hint"</button>
        }
      }
    </p>
    <p class="hen">
      if game.year.visit_on(last_laying_day) is not none {
        "The hen has finished laying."
      } else if game.expected is some(readings)
          and at_next_visit(game.year.now, readings) is some(reading) {
        "At {@noon} the hen will find " <Degrees reading={reading}/> "."
      } else {
        "At {@noon} the hen wants 32° to 36°."
      }
    </p>
    <HeatScale/>
  </section>
}

// The key to the colors in the picture.
view HeatScale() {
  <svg viewBox="0 0 288 23" role="img" aria-label="Violet is cold, green is right, and red is hot">
    for step in 0..72 {
      shade = heat_color(16.25 + F64(step) / 2.0)
      <rect
        x={step * 4}
        width="5"
        height="8"
        fill="rgb({shade >> 16} {(shade >> 8) & 0xff} {shade & 0xff})"
      />
    }
    for level in [20, 26, 32, 36, 42, 48] {
      <text x={(level - 16) * 8} y="21">"{level}°"</text>
    }
  </svg>
}
