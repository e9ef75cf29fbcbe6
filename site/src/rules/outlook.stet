// What he expects of the coming day once he has tested the mound, and what he'd do about it.
import ./calendar { Tick, hour_of, ticks_per_day }
import ./chores { Chore, cells_per_chore }
import ./clutch { is_visiting_time }
import ./mound { Mound }
import ./reading { Reading }
import ./year { Year }

const afternoon_hour = 15

// The chamber swings by about three degrees a day, so these keep that swing near the ideal range.
const lowest_good_peak = 345
const highest_good_peak = 365
const lowest_good_low = 320
const highest_good_low = 340

// The chamber's temperature now and at each tick of the next 24 hours, if he moves no more sand
// and adds no more leaves. It's none unless he can sense the heat, and the year is still going.
pub fn outlook(year: Year) -> List<Reading>? {
  claim (result is none) == (year.is_over() or not year.senses_heat())

  if year.senses_heat() and not year.is_over() { run_ahead(year, year.mound) } else { none }
}

// The same for any mound, whether or not he can sense its heat.
pub fn run_ahead(year: Year, take mound: Mound) -> List<Reading> {
  var readings: List<Reading> = [mound.chamber()]
  for tick in year.now..year.now + ticks_per_day {
    mound.pass_tick(year.climate.weather(tick))
    readings.push(mound.chamber())
  }

  readings
}

// What the hen will find when she next comes, unless she has finished laying.
pub fn at_next_visit(now: Tick, readings: [Reading]) -> Reading? {
  for ahead in 1..readings.size {
    if is_visiting_time(now + ahead) { return readings[ahead] }
  }

  none
}

// Each one has the temperature that prompts it.
pub type Hunch =
  | shade(peak: Reading)
  | sun(peak: Reading)
  | vent(low: Reading)
  | blanket(low: Reading)
  | content

fn is_morning(now: Tick) -> Bool { hour_of(now) < F64(afternoon_hour) }

// Because heat is slow, the morning's work decides the evening's peak, and the afternoon's work
// decides the next morning's low.
fn at_stake(now: Tick, readings: [Reading]) -> Reading {
  if not is_morning(now) { return readings[ticks_to_low(readings)] }
  readings.max() else panic("an outlook is never empty")
}

// How far ahead the lowest reading of an outlook's second half first comes.
pub fn ticks_to_low(readings: [Reading]) -> Int {
  require not readings.is_empty()
  claim readings.size / 2 <= result < readings.size
  claim every ahead in readings.size / 2..readings.size { readings[result] <= readings[ahead] }
  claim every ahead in readings.size / 2..result { readings[result] < readings[ahead] }

  half = readings.size / 2
  low = readings[half..].min() else panic("an outlook is never empty")
  half + (readings[half..].find(low) else panic("the low is one of them"))
}

pub fn hunch(now: Tick, readings: [Reading]) -> Hunch {
  reading = at_stake(now, readings)
  if is_morning(now) {
    if reading > highest_good_peak { return :shade(reading) }
    if reading < lowest_good_peak { return :sun(reading) }
  } else {
    if reading > highest_good_low { return :vent(reading) }
    if reading < lowest_good_low { return :blanket(reading) }
  }

  :content
}

pub fn Hunch.chore(self) -> Chore? {
  match self {
    :sun(_) | :vent(_) => :scrape
    :shade(_) | :blanket(_) => :rake
    :content => none
  }
}

// How far its temperature is from the range that he aims for.
table miss(felt: Hunch) -> Int {
  :shade(peak)  => peak - highest_good_peak
  :sun(peak)    => lowest_good_peak - peak
  :vent(low)    => low - highest_good_low
  :blanket(low) => lowest_good_low - low
  :content      => 0
}

// Tries the hunch's chore on a copy of the mound. It can backfire, as when he rakes in sand for
// shade after that sand has baked, or overshoot and leave him further out than he was.
pub fn Hunch.would_help(self, year: Year) -> Bool {
  chore = @chore() else return false
  var mound = copy year.mound
  for _ in 0..min(cells_per_chore, year.effort) {
    mound.shift(chore.next_move(mound.sand) else break)
  }

  miss(hunch(year.now, run_ahead(year, mound))) < miss(self)
}
