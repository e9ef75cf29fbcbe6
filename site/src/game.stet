// The life that's being played. The modules in game/ build on it, and each has one job.
//
// - The life and the bests are saved, so they alone outlast a reload.
// - Fast and the sound last until a reload.
// - The rest of the game's state begins afresh whenever a life is taken up. Each module sees to its
//   own, with a task that restarts on `take_ups`.
import ./game/save { browser_save }
import ./rules/life { Life }
import ./rules/outlook { outlook }

// The tab that last played has the say.
live saved = browser_save(on.other_tab: take_up(value))

pub var life = @saved.life else new_life()

// This is for the views. The modules in game/ read `life.year`, which is much quicker between
// ticks, because a live value is compared with its last one whenever it's worked out again.
pub live year = @life.year

pub live expected = outlook(@year)
pub live bests = @saved.bests

// This is how the page found the save, before the new life replaced it.
pub var was_save_refused = @saved.is_refused

// It goes up for each spring, each new life and each save by another tab.
pub var take_ups = 0

fn new_life() -> Life { Life(Random.below(1_000_000)) }

fn take_up(take other: Life) {
  @life = other
  @take_ups += 1
}

pub fn save() { @saved.write(@life) }

// A first life is saved at once, so that a reload can't draw its weather again.
task keep_first_life {
  if @saved.life is none { save() }
}

// This is how the clock and the orders carry out a rule. It's up to them to save.
pub fn change<R, E>(rule: fn(edit Life) -> R fails E) -> R fails E { rule(edit @life) }

pub fn begin_spring() {
  var next = copy @life
  next.begin_spring()
  take_up(next)
  save()
}

pub fn start_over() {
  take_up(new_life())
  save()
}
