// What he expects of the coming day once he has tested the mound, and what he'd do about it.
import ./calendar { Tick, hour_of, ticks_per_day }
import ./chores { Chore }
import ./reading { Reading }
import ./year { Year }

const afternoon_hour = 15

// The chamber's temperature now and at each tick of the next 24 hours, if no more sand is moved.
// It's none unless he can sense the heat.
pub fn outlook(year: Year) -> List<Reading>? {
  if not year.senses_heat() { return none }
  var mound = copy year.mound
  var readings: List<Reading> = [mound.chamber()]
  for tick in year.now..year.now + ticks_per_day {
    mound.pass_tick(year.climate.weather(tick))
    readings.push(mound.chamber())
  }

  readings
}

// Each one has the temperature that prompts it.
pub type Hunch =
  | shade(peak: Reading)
  | sun(peak: Reading)
  | vent(low: Reading)
  | blanket(low: Reading)
  | content

// Because heat is slow, the morning's work decides the evening's peak, and the afternoon's work
// decides the next morning's low.
pub fn hunch(now: Tick, readings: [Reading]) -> Hunch {
  if hour_of(now) < F64(afternoon_hour) {
    peak = readings.max() else return :content
    if peak > 365 { :shade(peak) } else if peak < 345 { :sun(peak) } else { :content }
  } else {
    low = readings[readings.size / 2..].min() else return :content
    if low > 340 { :vent(low) } else if low < 320 { :blanket(low) } else { :content }
  }
}

pub fn Hunch.chore(self) -> Chore? {
  match self {
    :sun(_) | :vent(_) => :scrape
    :shade(_) | :blanket(_) => :rake
    :content => none
  }
}
