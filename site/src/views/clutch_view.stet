// A tile for each of the hen's visits, which follows the egg if she laid one.
import icons { Icon }
import ../game
import ../rules/clutch { Visit, last_laying_day }
import ../rules/egg { Egg }
import ../rules/reading { show_degrees }
import ../words
import ./degrees { Degrees }

pub view ClutchView() {
  <section class="panel">
    <h2>
      "The clutch"
      <span class="score">{game.year.clutch.chick_count().with_noun("chick", "chicks")}</span>
    </h2>
    <ol class="clutch">
      for day in 1..=last_laying_day {
        if game.year.clutch.eggs.first_where(egg => egg.day() == day) is some(egg) {
          <EggTile egg={egg}/>
        } else if game.year.visit_on(day) is some(visit) {
          <RefusedTile day={day} visit={visit}/>
        } else {
          <li data-tip="The hen comes at noon on day {day}.">
            <span class="shape awaited">"{day}"</span>
          </li>
        }
      }
    </ol>
  </section>
}

table health_color(percent: Int) -> Literal {
  67..=100 => "green"
  34..=66  => "amber"
  else     => "red"
}

view EggTile(egg: Egg) {
  <li data-tip={words.describe_egg(egg)} tabindex="0">
    match egg.stage {
      :growing => {
        <span class="shape growing" style.background-size="100% {egg.percent_grown()}%">
          "{egg.day()}"
        </span>
        if game.year.senses_heat() {
          <Degrees reading={game.year.mound.reading_at(egg.cell)}/>
        } else {
          "{egg.percent_grown()}%"
        }
        if egg.percent_health() < 100 {
          <progress
            class={health_color(egg.percent_health())}
            aria-label="Health of egg {egg.day()}"
            max="100"
            value={egg.percent_health()}
          ></progress>
        }
      }
      :lost(loss) => {
        <span class="shape lost"><Icon name={icons.egg_off}/></span>
        match loss {
          :overheated => <span class="hot">"cooked"</span>
          :chilled => <span class="cold">"chilled"</span>
        }
      }
      else => {
        <span class="shape chick"><Icon name={icons.bird}/></span>
        if egg.stage == :away { {words.chick_name(egg)} } else { "digging" }
      }
    }
  </li>
}

view RefusedTile(day: Int, visit: Visit) {
  <li data-tip="No egg on day {day}. The chamber was {show_degrees(visit.reading)}." tabindex="0">
    <span class="shape">"–"</span>
    {words.hens_remark(visit.verdict)}
  </li>
}
