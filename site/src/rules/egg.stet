// An egg, from the day that it's laid until its chick has dug its own way out.
import json { Json }
import ./calendar { Tick, day_of, ticks_per_day, ticks_per_hour }
import ./ground { Cell, Row }
import ./reading { Reading }

// An egg grows at its full rate in the first range, and not at all outside the second.
pub const coolest_ideal = 320
pub const warmest_ideal = 360
const coolest_growing = 260
const warmest_growing = 420

// Beyond these an egg is harmed, and the further beyond, the faster.
pub const coolest_safe = 300
pub const warmest_safe = 380

const full_rate = 60
pub const full_growth = 4 * ticks_per_day * full_rate

// An egg can bear one degree too many, or too few, for a day in all.
pub const fatal_harm = 10 * ticks_per_day

// This is the harm of one tick at the top of the scale.
const worst_harm_rate = 1500 - warmest_safe

// Below this rate, an egg takes in harm whatever it loses in growth. So at any temperature, it has
// hatched or been lost within six days and six hours.
const slowest_safe_rate = 40
const longest_incubation = (full_growth + fatal_harm) / slowest_safe_rate

const ticks_to_climb_a_cell = ticks_per_hour / 2

pub type Loss = overheated | chilled

pub Loss is Json

pub type Stage = growing | digging(row: Row) | away | lost(Loss)

pub Stage is Json

pub type Egg {
  pub readonly cell: Cell,
  pub readonly laid: Tick,
  pub readonly stage: Stage = :growing,
  pub readonly growth: Int = 0,
  pub readonly harm: Int = 0,
}
  // Neither count goes on past the tick that settles the egg's fate.
  claim 0 <= @growth < full_growth + full_rate and 0 <= @harm < fatal_harm + worst_harm_rate
  claim match @stage {
    :growing => @harm < fatal_harm and @growth < full_growth
    :digging(row) => @harm < fatal_harm and @growth >= full_growth and row >= @cell.row
    :away => @harm < fatal_harm and @growth >= full_growth
    :lost(_) => @harm >= fatal_harm
  }

pub Egg is Json

pub fn Egg.new(cell: Cell, laid: Tick) -> Egg { Egg { cell, laid } }

// The hen lays at most once a day, so an egg is known by the day that it was laid.
pub fn Egg.day(self) -> Int { day_of(@laid) }

pub fn Egg.has_hatched(self) -> Bool { @stage is :digging(_) | :away }

pub fn Egg.is_in_mound(self) -> Bool { @stage is :growing | :digging(_) }

// Whether an egg could be as this one is, in the time since it was laid.
pub fn Egg.suits_age(self, now: Tick) -> Bool {
  age = i128(now - @laid)
  if @growth > age * full_rate or @harm > age * worst_harm_rate { return false }
  match @stage {
    :growing => @growth + @harm >= age * slowest_safe_rate
    :digging(row) => {
      age_at_last_step = age - now % ticks_to_climb_a_cell
      age_at_last_step <= longest_incubation + (row - @cell.row) * ticks_to_climb_a_cell
    }
    :away | :lost(_) => true
  }
}

pub fn Egg.percent_grown(self) -> Int { min(@growth, full_growth) * 100 / full_growth }

// This rounds up, so that a living egg never shows 0.
pub fn Egg.percent_health(self) -> Int { (max(fatal_harm - @harm, 0) * 100).ceil_div(fatal_harm) }

pub fn growth_rate(reading: Reading) -> Int {
  claim 0 <= result <= full_rate
  claim (result == full_rate) == (320 <= reading <= 360)
  claim (result > 0) == (260 < reading < 420)

  min(reading - coolest_growing, warmest_growing - reading).clamp(0, full_rate)
}

// The further an egg is from the ideal range, the more slowly it grows.
pub proof fn slows_outside_the_range(nearer: Reading, further: Reading) {
  claim if 260 <= further < nearer <= 320 or 360 <= nearer < further <= 420 {
    growth_rate(further) < growth_rate(nearer)
  }
}

pub fn harm_rate(reading: Reading) -> Int {
  claim result >= 0 and (result == 0) == (300 <= reading <= 380)
  claim if reading < 300 { result == 300 - reading }
  claim if reading > 380 { result == reading - 380 }

  max(max(coolest_safe - reading, reading - warmest_safe), 0)
}

// Four days at an ideal heat hatch an egg, and one day at a degree beyond the safe range kills it.
claim full_growth == 4 * 144 * growth_rate(340)
claim fatal_harm == 144 * harm_rate(390) and fatal_harm == 144 * harm_rate(290)

// All that one tick does to an egg or a chick. Both the egg and the year claim it.
pub spec fn is_next(before: Egg, after: Egg, now: Tick, reading: Reading, surface: Int) -> Bool {
  match before.stage {
    :growing => has_incubated(before, after, reading)
    :digging(row) if now % 3 == 0 => has_climbed(before, after, row, surface)
    else => after == before
  }
}

// Fatal harm kills an egg, and otherwise full growth hatches it, where it lies.
spec fn has_incubated(before: Egg, after: Egg, reading: Reading) -> Bool {
  has_right_stage = match after.stage {
    :lost(:overheated) => after.harm >= fatal_harm and reading > 380
    :lost(:chilled) => after.harm >= fatal_harm and reading < 300
    :digging(row) =>
      after.harm < fatal_harm and after.growth >= full_growth and row == before.cell.row
    :growing => after.harm < fatal_harm and after.growth < full_growth
    :away => false
  }

  has_right_stage
    and after.growth == before.growth + growth_rate(reading)
    and after.harm == before.harm + harm_rate(reading)
    and after.cell == before.cell
    and after.laid == before.laid
}

// Each half hour a chick climbs one cell, or walks free if there's none above it.
spec fn has_climbed(before: Egg, after: Egg, row: Row, surface: Int) -> Bool {
  (after.cell, after.laid, after.growth, after.harm)
      == (before.cell, before.laid, before.growth, before.harm)
    and if row < surface {
      after.stage is :digging(next) and next == row + 1
    } else {
      after.stage == :away
    }
}

// `reading` is the temperature where the egg lies, and `surface` is the top cell's row above it.
pub fn Egg.after_tick(self, now: Tick, reading: Reading, surface: Row) -> Egg {
  claim is_next(self, result, now, reading, surface)

  // That covers this too, but nothing else says it outright: harm never heals.
  claim result.harm >= @harm

  match @stage {
    :growing => @incubated(reading)
    :digging(row) if now % ticks_to_climb_a_cell == 0 => Egg {
      ..self,
      stage: if row >= surface { :away } else { :digging(row + 1) },
    }
    else => self
  }
}

fn Egg.incubated(self, reading: Reading) -> Egg {
  proved require @stage == :growing

  growth = @growth + growth_rate(reading)
  harm = @harm + harm_rate(reading)
  stage: Stage = if harm >= fatal_harm {
    :lost(if reading > warmest_safe { :overheated } else { :chilled })
  } else if growth >= full_growth {
    :digging(@cell.row)
  } else {
    :growing
  }

  Egg { ..self, growth, harm, stage }
}
