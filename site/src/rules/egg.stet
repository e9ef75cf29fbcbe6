// An egg, from the day that it's laid until its chick has dug its own way out.
import json { Json }
import ./calendar { Tick, day_of, ticks_per_day, ticks_per_hour }
import ./ground { Cell, Row }
import ./reading { Reading }

// An egg grows at its full rate in the first range, and not at all outside the second.
pub const coolest_ideal = 320
pub const warmest_ideal = 360
const coolest_growing = 260
const warmest_growing = 420

// Beyond these an egg is harmed, and the further beyond, the faster.
pub const coolest_safe = 300
pub const warmest_safe = 380

const full_rate = 60
pub const full_growth = 4 * ticks_per_day * full_rate

// An egg can bear one degree too many, or too few, for a day in all.
pub const fatal_harm = 10 * ticks_per_day

const ticks_to_climb_a_cell = ticks_per_hour / 2

pub type Loss = overheated | chilled

pub Loss is Json

pub type Stage = growing | digging(row: Row) | away | lost(Loss)

pub Stage is Json

pub data Egg { cell: Cell, laid: Tick, stage: Stage = :growing, growth: Int = 0, harm: Int = 0 }

pub Egg is Json

// The hen lays at most once a day, so an egg is known by the day that it was laid.
pub fn Egg.day(self) -> Int { day_of(@laid) }

pub fn Egg.has_hatched(self) -> Bool { @stage is :digging(_) | :away }

pub fn Egg.is_in_mound(self) -> Bool { @stage is :growing | :digging(_) }

pub fn Egg.percent_grown(self) -> Int { min(@growth, full_growth) * 100 / full_growth }

// This rounds up, so that a living egg never shows 0.
pub fn Egg.percent_health(self) -> Int { (max(fatal_harm - @harm, 0) * 100).ceil_div(fatal_harm) }

pub fn growth_rate(reading: Reading) -> Int {
  claim 0 <= result <= full_rate
  claim (result == full_rate) == (320 <= reading <= 360)
  claim (result > 0) == (260 < reading < 420)

  min(reading - coolest_growing, warmest_growing - reading).clamp(0, full_rate)
}

pub fn harm_rate(reading: Reading) -> Int {
  claim result >= 0 and (result == 0) == (300 <= reading <= 380)

  max(max(coolest_safe - reading, reading - warmest_safe), 0)
}

// `reading` is the temperature where the egg lies, and `surface` is the top cell's row above it.
pub fn Egg.after_tick(self, now: Tick, reading: Reading, surface: Row) -> Egg {
  claim result.cell == @cell and result.laid == @laid
  claim if @stage == :growing { result.growth == @growth + growth_rate(reading) }

  // An egg is never lost while it's at a safe temperature, and nor is a chick at any.
  claim if @is_in_mound() and result.stage is :lost(_) {
    @stage == :growing and not (300 <= reading <= 380)
  }

  // No egg hatches early, and no chick is out before it has climbed to the surface.
  claim if result.has_hatched() and not @has_hatched() { result.growth >= full_growth }
  claim if result.stage == :away and @stage != :away { @stage is :digging(row) and row >= surface }
  claim if not @is_in_mound() { result == self }
  claim if result.stage == :growing { @stage == :growing }

  match @stage {
    :growing => @incubated(reading)
    :digging(row) if now % ticks_to_climb_a_cell == 0 => Egg {
      ..self,
      stage: if row >= surface { :away } else { :digging(row + 1) },
    }
    else => self
  }
}

fn Egg.incubated(self, reading: Reading) -> Egg {
  growth = @growth + growth_rate(reading)
  harm = @harm + harm_rate(reading)
  stage: Stage = if harm > @harm and harm >= fatal_harm {
    :lost(if reading > warmest_safe { :overheated } else { :chilled })
  } else if growth >= full_growth {
    :digging(@cell.row)
  } else {
    :growing
  }

  Egg { ..self, growth, harm, stage }
}
