// Ways to bring a year to a later time: by leaving it alone, by tending it, or by holding its heat.
// The last helper digs a mound that has no year.
import ../rules/calendar { Tick, at, strikes }
import ../rules/chores { Chore }
import ../rules/heat { Heat }
import ../rules/mound { Mound }
import ../rules/outlook { hunch, outlook }
import ../rules/weather { Climate }
import ../rules/year { Year, set_heat }

// Every year is over by then.
pub const year_end = at(30, 0)

pub fn year_left_until(take year: Year, until: Tick) -> Year {
  while year.now < until and not year.is_over() { year.pass_tick() }
  year
}

// Leaves a year alone until just before its last tick.
pub fn nearly_over(year: Year) -> Year {
  year_left_until(year, year_left_until(year, year_end).now - 1)
}

// Plays as a careful person would: tests at dawn and in the afternoon, and does what the hints
// say until they say to wait.
pub fn tended(seed: Int, until: Tick = year_end) -> Year { tended_from(Year(Climate(seed)), until) }

pub fn tended_from(take year: Year, until: Tick = year_end) -> Year {
  while year.now < until and not year.is_over() {
    if strikes(year.now, 6) or strikes(year.now, 16) { tend(edit year) }
    year.pass_tick()
  }

  year
}

pub fn tend(edit year: Year) {
  year.test_with_beak() catch _ { return }
  while advised_chore(year) is some(chore) {
    before = trouble(year)
    for _ in 0..min(10, year.effort) { _ = year.kick(chore.next_move(year.mound.sand) else break) }

    // In every year that's tended, each hint leaves him better off, so they can't go in a circle.
    expect trouble(year) < before
  }
}

pub fn advised_chore(year: Year) -> Chore? {
  felt = hunch(year.now, try outlook(year))
  if felt.would_help(year) { felt.chore() } else { none }
}

// By how much the peak or the low that the page gives is outside its good range.
fn trouble(year: Year) -> Int {
  match hunch(year.now, outlook(year) else panic("he has just tested")) {
    :shade(peak) => peak - 365
    :sun(peak) => 345 - peak
    :vent(low) => low - 340
    :blanket(low) => 320 - low
    :content => 0
  }
}

// Holds the whole mound at one temperature, whatever the weather.
pub fn hold(edit year: Year, degrees: F64, until: Tick) {
  heat = Heat.of(_ => degrees)
  while year.now < until and not year.is_over() {
    set_heat(edit year, heat)
    year.pass_tick()
  }
}

// Ends a year that has just begun, with exactly this many chicks. The hen refuses the first days.
pub fn raising(take year: Year, chicks: Int, until: Tick = year_end) -> Year {
  hold(edit year, 31.0, min(at(19 - chicks, 0), until))
  hold(edit year, 34.0, until)
  year
}

// Moves this many cells for a chore, or fewer if that finishes it. It costs no effort.
pub fn worked(take mound: Mound, chore: Chore, cells: Int) -> Mound {
  for _ in 0..cells { mound.shift(chore.next_move(mound.sand) else break) }
  mound
}
