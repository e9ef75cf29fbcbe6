// One year's nesting, from the first day of spring until the last egg's fate is known.
import json { Json }
import ./calendar {
  Tick, at, day_of, is_daytime, roosting_hour, strikes, ticks_per_day, ticks_per_hour, waking_hour,
}
import ./clutch { Clutch, Visit, is_new_laid, is_visiting_time, last_laying_day, visiting_hour }
import ./compost { Compost, Loads, most_loads, usual_loads }
import ./egg { growth_rate, is_next }
import ./mound { Mound, is_shifted }
import ./reading { Reading }
import ./sand { Move, Sand }
import ./weather { Climate, Weather }

pub const first_tick = at(1, waking_hour)
const first_visit = at(1, visiting_hour)

// These three are for the claims. By 01:30 on day 25, even the slowest egg's chick has climbed out
// of the deepest sand.
const earliest_end = at(18, 20)
const hatching_deadline = at(24, 20)
const latest_end = at(25, 1) + 3

pub const daily_effort = 120
pub const test_cost = 6
pub const load_cost = 30

// After a test, he can follow the mound's heat for this long.
const sensing_ticks = 6 * ticks_per_hour

pub type Effort = Int where 0 <= it <= daily_effort

pub type Refusal = year_over | asleep | worn_out | no_sand | just_tested | pit_full | no_leaves

pub type Year {
  pub readonly climate: Climate,
  pub readonly now: Tick,
  pub readonly mound: Mound,
  pub readonly clutch: Clutch,
  pub readonly effort: Effort,
  pub readonly last_test: Tick?,
  pub readonly visits: List<Visit>,
  // The chamber's temperature at each tick so far.
  pub readonly readings: List<Reading>,
}
  claim @readings.size == @now - first_tick + 1
  claim if @last_test is some(tested) { first_tick <= tested <= @now }

  // The hen has come at each noon so far, up to day 18, and has judged by the chamber's reading.
  claim @visits.size == min((@now + ticks_per_day - first_visit) / ticks_per_day, last_laying_day)
  claim every number, visit in @visits {
    visit.at == first_visit + number * ticks_per_day
      and @readings.get(visit.at - first_tick) == visit.reading
      and visit.is_fair()
  }

  // There's one egg for each visit at which she laid, and there are no others.
  claim @clutch.eggs.map(egg => egg.laid)
    == @visits.filter(visit => visit.verdict == :laid).map(visit => visit.at)
  claim @clutch.eggs.size <= last_laying_day
  claim every egg in @clutch.eggs { egg.suits_age(@now) }

  // No egg is still growing at dusk on day 24, so none hatches while the year waits for a chick.
  claim every egg in @clutch.eggs { egg.stage != :growing or @now < hatching_deadline }
  claim @now <= latest_end

pub Year is Json

pub fn Year.new(climate: Climate, loads: Loads = usual_loads, take sand: Sand = Sand()) -> Year {
  // It begins at 06:00 on day 1, with a whole day's effort and no eggs.
  claim result.now == 36 and result.effort == 120 and result.clutch.eggs.is_empty()
  claim result.climate == climate and result.mound.compost.loads == loads
  claim identical(result.mound.sand, sand) and result.last_test is none
  claim identical(result.mound.heat, Mound().heat)

  mound = Mound { ..Mound(), sand, compost: Compost(climate.kind, loads) }
  Year {
    climate,
    now: first_tick,
    mound,
    clutch: Clutch(),
    effort: daily_effort,
    last_test: none,
    visits: [],
    readings: [mound.chamber()],
  }
}

pub fn Year.day(self) -> Int { day_of(@now) }

pub fn Year.weather(self) -> Weather { @climate.weather(@now) }

pub fn Year.senses_heat(self) -> Bool {
  @last_test is some(tested) and @now - tested <= sensing_ticks
}

// A test tells him all that the chamber has been through, up to when that test wears off. Once the
// year is over, nothing is hidden.
pub fn Year.known_readings(self) -> [Reading] {
  claim result == @readings[..result.size]
  claim if @is_over() { result.size == @readings.size }

  if @is_over() { return @readings }
  tested = @last_test else return @readings[..0]
  @readings[..=min(tested + sensing_ticks, @now) - first_tick]
}

pub fn Year.visit_on(self, day: Int) -> Visit? {
  @visits.first_where(visit => day_of(visit.at) == day)
}

pub fn Year.is_over(self) -> Bool {
  // No chick is left buried.
  claim if result {
    every egg in @clutch.eggs { egg.stage is not :digging(_) }
  }

  // It ends just when the hen has finished and the mound is empty, and it always does end.
  claim result
    == (@now >= earliest_end and every egg in @clutch.eggs { egg.stage is :away | :lost(_) })
  claim if @now == latest_end { result }

  @now >= at(last_laying_day, roosting_hour) and not @clutch.eggs.any(egg => egg.is_in_mound())
}

spec fn Year.can_spend(self, cost: Int) -> Bool {
  not @is_over() and is_daytime(@now) and @effort >= cost
}

// Why he can't do something that costs this much, if there's a reason.
pub fn Year.obstacle(self, cost: Int) -> Refusal? {
  claim (result is none) == @can_spend(cost)
  claim match result {
    some(:year_over) => @is_over()
    some(:asleep) => not is_daytime(@now)
    some(:worn_out) => @effort < cost
    else => result is none
  }

  if @is_over() { return :year_over }
  if not is_daytime(@now) { return :asleep }
  if @effort < cost { :worn_out } else { none }
}

// Kicks one cell of sand, and returns the move that it really made.
pub fn Year.kick(edit self, kick: Move) -> Move {
  claim succeeds == (old @can_spend(1) and old @mound.sand.settle(kick) is not none)
  claim if succeeds {
    old @mound.sand.settle(kick) == result and is_shifted(old @mound, @mound, result)
  }

  // No cell goes against the way that it was aimed.
  claim if succeeds and kick.from < kick.to { result.from < result.to }
  claim if succeeds and kick.from > kick.to { result.from > result.to }

  claim if fails { identical(self, old self) }
  claim if succeeds { is_daytime(@now) and @effort == old @effort - 1 }
  claim identical(self, Year { ..old self, mound: @mound, effort: @effort })
  claim never panics
  claim terminates

  if @obstacle(1) is some(refusal) { fail refusal }
  move = @mound.sand.settle(kick) else fail Refusal.no_sand
  @mound.shift(move)
  @effort -= 1
  move
}

pub fn Year.test_with_beak(edit self) {
  claim succeeds == (old @can_spend(6) and old @last_test != @now)
  claim never panics
  claim if fails { identical(self, old self) }
  claim if succeeds {
    is_daytime(@now)
      and identical(self, Year { ..old self, effort: old @effort - 6, last_test: @now })
  }

  if @obstacle(test_cost) is some(refusal) { fail refusal }
  if @last_test == @now { fail Refusal.just_tested }
  @effort -= test_cost
  @last_test = @now
}

// He has paid 30 for a load that's as damp and as rotted as the rest. Nothing else has changed.
pub spec fn Year.has_gained_load(self, before: Year) -> Bool {
  compost = Compost { ..before.mound.compost, loads: @mound.compost.loads }
  compost.loads == before.mound.compost.loads + 1
    and @effort == before.effort - 30
    and identical(self, Year {
      ..before,
      mound: Mound { ..before.mound, compost },
      effort: @effort,
    })
}

// A year knows nothing of the scrub, so it's for his life to say whether there's a load to add.
pub fn Year.add_load(edit self) {
  proved require @obstacle(load_cost) is none and @mound.compost.loads < most_loads
  claim @has_gained_load(old self)

  @mound.compost.loads += 1
  @effort -= load_cost
}

pub fn Year.pass_tick(edit self) {
  // The hen lays only when the chamber tests within her range.
  claim @clutch.eggs.size == old @clutch.eggs.size
    or (@clutch.eggs.size == old @clutch.eggs.size + 1 and 320 <= @mound.chamber() <= 360)

  // She lays only at noon on days 1 to 18, and her egg begins in a hollow with no growth or harm.
  claim if @clutch.eggs.size > old @clutch.eggs.size {
    is_visiting_time(@now) and is_new_laid(@clutch.eggs[old @clutch.eggs.size], @now)
  }

  // And she does lay then, if it's in her range and there's room.
  claim if not old @is_over() and is_visiting_time(@now) and 320 <= @mound.chamber() <= 360 {
    @clutch.eggs.size == old @clutch.eggs.size + 1 or not @clutch.has_room()
  }

  claim @now == old @now + (if old @is_over() { 0 } else { 1 })

  // Each egg develops from the temperature at its own position.
  claim every number, egg in old @clutch.eggs {
    if egg.stage == :growing and not old @is_over() {
      @clutch.eggs[number].growth == egg.growth + growth_rate(@mound.reading_at(egg.cell))
    }
  }

  // So do its harm and its fate, and each chick digs through the sand that's over its own hollow.
  claim every number, egg in old @clutch.eggs {
    old @is_over()
      or is_next(
        egg,
        @clutch.eggs[number],
        @now,
        @mound.reading_at(egg.cell),
        @mound.top(egg.cell.column).row,
      )
  }

  // The chart's record gains the chamber's reading, and its past is never rewritten.
  claim if not old @is_over() { @readings == old @readings + [@mound.chamber()] }

  // His effort only comes back at dawn, and then all of it does.
  claim @effort == old @effort or strikes(@now, 6)
  claim if strikes(@now, 6) and not old @is_over() { @effort == 120 }

  claim if old @is_over() { identical(self, old self) }
  claim identical(@climate, old @climate) and @last_test == old @last_test
  claim identical(@mound.sand, old @mound.sand)

  // Nothing can stop the clock before the year is over.
  claim never panics
  claim terminates

  if @is_over() { return }
  @mound.pass_tick(@weather())
  @now += 1
  @readings.push(@mound.chamber())
  @clutch.pass_tick(@now, @mound)
  if is_visiting_time(@now) { @visits.push(@clutch.host_hen(@now, @mound)) }
  if strikes(@now, waking_hour) { @effort = daily_effort }
}
