// The best scores, which outlast a life.
import ./life { Life }

pub data Bests { year: Int = 0, life: Int = 0 }

pub fn Bests.counting(self, life: Life) -> Bests {
  // Neither ever falls.
  claim result.year >= @year and result.life >= @life

  // Any finished year can be the best.
  claim every outcome in life.outcomes() { outcome.chicks <= result.year }
  claim result.year == @year or any outcome in life.outcomes() { outcome.chicks == result.year }

  // Only a finished life can.
  claim result.life
    == if life.is_finished() and life.total() > @life { life.total() } else { @life }

  var bests = copy self
  for outcome in life.outcomes() { bests.year = max(bests.year, outcome.chicks) }
  if life.is_finished() { bests.life = max(@life, life.total()) }
  bests
}
