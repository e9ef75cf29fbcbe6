// The game's clock. Time goes in ticks of ten minutes, from the midnight that begins day 1.

pub const ticks_per_hour = 6
pub const ticks_per_day = 24 * ticks_per_hour

pub const waking_hour = 6
pub const roosting_hour = 20

pub type Tick = Int where it >= 0

pub table Season | title: Str | first_day: Int {
  spring         | "Spring"   | 1
  summer         | "Summer"   | 8
  autumn         | "Autumn"   | 15
}

pub fn at(day: Int, hour: Int) -> Tick {
  claim 10 * result == ((day - 1) * 24 + hour) * 60

  (day - 1) * ticks_per_day + hour * ticks_per_hour
}

pub fn day_of(tick: Tick) -> Int {
  claim (result - 1) * 24 * 60 <= 10 * tick < result * 24 * 60

  tick / ticks_per_day + 1
}

spec fn minutes_past_midnight(tick: Tick) -> Int { 10 * tick % (24 * 60) }

// Half past six is 6.5.
pub fn hour_of(tick: Tick) -> F64 { F64(tick % ticks_per_day) / F64(ticks_per_hour) }

pub fn strikes(tick: Tick, hour: Int) -> Bool {
  claim result == (minutes_past_midnight(tick) == hour * 60)

  tick % ticks_per_day == hour * ticks_per_hour
}

pub fn is_daytime(tick: Tick) -> Bool {
  claim result == (6 * 60 <= minutes_past_midnight(tick) < 20 * 60)

  waking_hour * ticks_per_hour <= tick % ticks_per_day < roosting_hour * ticks_per_hour
}

pub fn season_of(day: Int) -> Season {
  Season.all.last_where(season => season.first_day <= day) else :spring
}

pub fn clock(tick: Tick) -> Text {
  minutes = tick % ticks_per_day * 60 / ticks_per_hour
  "{(minutes / 60).zero_pad(2)}:{(minutes % 60).zero_pad(2)}"
}

expect clock(at(3, 6) + 5) == "06:50"
expect day_of(at(2, 0) - 1) == 1 and day_of(at(2, 0)) == 2
expect [7, 8, 14, 15].map(season_of) == [:spring, :summer, :summer, :autumn]
expect not is_daytime(at(1, 6) - 1) and is_daytime(at(1, 6))
expect is_daytime(at(1, 20) - 1) and not is_daytime(at(1, 20))
