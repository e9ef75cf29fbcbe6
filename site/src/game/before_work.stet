// The chart's faint line, "before his work": the forecast as it was before this tick's digging and
// leaves, to show what difference they've made.
import ../game
import ../rules/mound { Mound }
import ../rules/outlook { run_ahead }
import ../rules/reading { Reading }

// Until it's shown, it holds the mound as this tick found it, since he may work before he tests.
type Line = hidden(unworked: Mound) | shown(List<Reading>)

var line = Line.hidden(game.life.year.mound)

pub live readings: List<Reading>? = if @line is :shown(forecast) { forecast } else { none }

task begin_afresh {
  restart on game.take_ups, game.life.year.now

  @line = :hidden(game.life.year.mound)
}

// He has just dug or added leaves. The line appears if there's a dashed one to compare it with.
pub fn note_work() {
  if @line is :hidden(unworked) and game.expected is not none {
    @line = :shown(run_ahead(game.life.year, unworked))
  }
}
