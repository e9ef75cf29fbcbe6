// The chart under the picture, of the last 12 hours and the next 24.
import ../game
import ../game/before_work
import ../rules/calendar { at, roosting_hour, ticks_per_day, waking_hour }
import ../rules/clutch { is_visiting_time }
import ../rules/year { first_tick }
import ./chart { Chart, Mark }
import ./plot { Curve }

fn marks_around(today: Int) -> List<Mark> {
  var marks = List<Mark>()
  for day in max(today - 1, 1)..=today + 1 {
    noon = at(day, 12)
    marks.push(Mark { tick: at(day, waking_hour), label: "dawn" })
    marks.push(Mark { tick: noon, label: if is_visiting_time(noon) { "▲ hen" } else { "noon" } })
    marks.push(Mark { tick: at(day, roosting_hour), label: "dusk" })
  }

  marks
}

// The record begins at the chart's left edge, so that nothing out of sight can stretch the chart.
fn curves_from(edge: Int) -> List<Curve> {
  (known, now) = (game.year.known_readings(), game.year.now)
  skipped = (edge - first_tick).clamp(0, known.size)
  var curves: List<Curve> = [
    Curve { role: :past, start: first_tick + skipped, readings: known[skipped..] },
  ]
  if before_work.readings is some(readings) {
    curves.push(Curve { role: :before_work, start: now, readings })
  }

  if game.expected is some(readings) {
    curves.push(Curve { role: :expected, start: now, readings })
  }

  curves
}

pub view OutlookView() {
  live now = game.year.now
  live from = @now - ticks_per_day / 2
  live today = game.year.day()
  live is_over = game.year.is_over()

  <section class="outlook">
    <p>
      <b>"Chamber" <span class="wide-only">" temperature"</span></b>
      if @is_over {
        <span>"The year is over."</span>
      } else if game.expected is none {
        <span>"Test the mound to see what’s coming."</span>
      } else {
        if before_work.readings is not none {
          <span class="key before_work">"before his work"</span>
        }
        <span class="key">"if left like this"</span>
      }
    </p>
    <Chart
      label="The chamber’s temperature, {if @is_over { "up to the year’s end" } else { "past and expected" }}"
      from={@from}
      to={@now + ticks_per_day}
      marks={marks_around(@today)}
      curves={curves_from(@from)}
    >
      night = at(2, waking_hour) - at(1, roosting_hour)
      for day in @today..=@today + 2 {
        <rect class="night" x={at(day, waking_hour) - night} width={night} y="0" height="100%"/>
      }
      <line class="now" x1={@now} x2={@now} y1="0" y2="100%"/>
    </Chart>
  </section>
}
