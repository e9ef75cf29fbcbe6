// The season's lesson, the weather that's coming, and the state of the leaves.
import icons { Icon }
import ../game
import ../rules/calendar { season_of }
import ../rules/weather { Sky }
import ../words

pub view SeasonView() {
  live today = game.year.day()
  live days_shown = if game.year.is_over() { 1 } else { 3 }

  // It's a whole number, so that a slight frost isn't shown as "-0°".
  live air = game.year.weather().air.round().to_int() else panic("the air is always a number")
  live vigor = (game.year.mound.compost.vigor() * 100.0).round()

  <section class="panel">
    <h2>
      {season_of(@today).title} <small class="air">"Air {@air}°"</small>
    </h2>
    <p class="muted">{words.season_lesson(season_of(@today), game.year.climate.kind)}</p>
    <ol class="forecast">
      for day in @today..@today + @days_shown {
        sky = game.year.climate.sky(day)
        <li class.hot={sky == :heatwave} class.cold={sky is :cold_snap | :rain}>
          <small>
            if day == @today { "Today" } else { "Day {day}" }
          </small>
          <span><SkyIcon sky={sky}/>{sky.title}</span>
        </li>
      }
    </ol>
    <label class="leaves">
      "Heat from the leaves" <progress max="100" value={@vigor}></progress> "{@vigor.to_fixed(0)}%"
    </label>
    <p class="loads">
      <span>"{game.year.mound.compost.loads.with_noun("load", "loads")} in the pit"</span>
      <span>"{game.life.scrub()} in the scrub"</span>
    </p>
  </section>
}

view SkyIcon(sky: Sky) {
  icon = match sky {
    :clear => icons.sun
    :cloudy => icons.cloud_sun
    :rain => icons.cloud_rain
    :cold_snap => icons.snowflake
    :heatwave => icons.flame
  }

  <Icon name={icon}/>
}
