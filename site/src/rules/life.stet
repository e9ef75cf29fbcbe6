// His life: five years of nesting, and the winters between them, when he gathers the leaves.
import json { Json }
import random
import ./calendar { is_daytime }
import ./clutch { last_laying_day }
import ./compost { Loads, most_loads, usual_loads }
import ./digging { Bout, Dug }
import ./heat { Heat }
import ./weather { Climate, Kind }
import ./year { Refusal, Year, load_cost }

pub const years_in_life = 5

// These are in loads of leaves.
const first_fall = 5
pub const later_fall = 3
const first_choice = 3

pub type Chicks = Int where 0 <= it <= last_laying_day

// All that's remembered of a finished year. `loads` is the heap that it ended with.
pub data Outcome { kind: Kind, loads: Loads, chicks: Chicks }

pub Outcome is Json

pub type Life {
  // The years before this one.
  past: List<Outcome>,
  // In winter this is still the year that has ended, so nothing more can happen in it.
  pub readonly year: Year,
  pub readonly coming: List<Climate>,
  // The loads that are chosen for the pit. It's none unless it's winter.
  pub readonly choice: Loads?,
}
  claim @past.size + 1 + @coming.size == 5

  // Year 1 is Usual, with 4 loads, and each kind of year comes once.
  claim kinds_of(@past, @year.climate.kind, @coming)[0] == :usual
  claim heaps_of(@past, @year.mound.compost.loads)[0] == 4
  claim every kind in Kind.all { kinds_of(@past, @year.climate.kind, @coming).has(kind) }

  // He has never taken leaves that hadn't yet fallen.
  // allow(slow-guard): There are at most four winters.
  claim every winter in 1..=@past.size {
    heaps_of(@past, @year.mound.compost.loads)[1..=winter].sum() <= 5 + 3 * (winter - 1)
  }

  claim if @choice is some(loads) {
    @year.is_over()
      and not @coming.is_empty()
      and heaps_of(@past, @year.mound.compost.loads)[1..].sum() + loads <= 5 + 3 * @past.size
  }

pub Life is Json

fn kinds_of(past: [Outcome], present: Kind, coming: [Climate]) -> List<Kind> {
  past.map(outcome => outcome.kind) + [present] + coming.map(climate => climate.kind)
}

fn heaps_of(past: [Outcome], present: Loads) -> List<Int> {
  past.map(outcome => Int(outcome.loads)) + [present]
}

// The order of the years and all their weather are drawn now.
pub fn Life.new(seed: Int) -> Life {
  claim result.number() == 1 and result.year.now == 36 and not result.is_winter()
  claim result.total() == 0 and result.scrub() == 0

  Life { past: [], year: Year(Climate(seed)), coming: later_climates(seed), choice: none }
}

// Carries on from a year that was saved before there were lives. The later years follow from its
// weather, so they're the same however often it's loaded. It's none if that can't be a year 1.
pub fn Life.from_first_year(year: Year) -> Life? {
  claim (result is none) == (year.climate.kind != :usual or year.mound.compost.loads != 4)
  claim if result is some(life) {
    identical(life.year, year) and life.number() == 1 and not life.is_winter()
  }

  if year.climate.kind != :usual or year.mound.compost.loads != usual_loads { return none }
  var seed = 0
  for sky in year.climate.skies { seed = seed *% 5 +% Int(sky) }
  Life { past: [], year, coming: later_climates(seed), choice: none }
}

fn later_climates(seed: Int) -> List<Climate> {
  claim result.size == 4
  claim every kind: Kind {
    kind == :usual or result.map(climate => climate.kind).has(kind)
  }

  var generator = random.stream(seed, 1)
  var kinds: List<Kind> = [:warm, :cold, :wet, :dry]
  generator.shuffle(edit kinds)
  kinds.map(kind => Climate(generator.below(1_000_000), kind))
}

// Which year it is, or in winter, which has just ended.
pub fn Life.number(self) -> Int { @past.size + 1 }

pub fn Life.is_winter(self) -> Bool { @choice is not none }

pub fn Life.is_finished(self) -> Bool {
  claim result == (@number() == 5 and @year.is_over())

  @coming.is_empty() and @year.is_over()
}

pub fn Life.kinds(self) -> List<Kind> { kinds_of(@past, @year.climate.kind, @coming) }

// The years that have finished, in order.
pub fn Life.outcomes(self) -> List<Outcome> {
  claim result.size == @number() - (if @year.is_over() { 0 } else { 1 })
  claim result[..@past.size] == @past
  claim if @year.is_over() { result[@past.size].chicks == @year.clutch.chick_count() }
  claim if @year.is_over() { result[@past.size].loads == @year.mound.compost.loads }

  if not @year.is_over() { return @past }
  (kind, loads) = (@year.climate.kind, @year.mound.compost.loads)
  @past + [Outcome { kind, loads, chicks: @year.clutch.chick_count() }]
}

pub fn Life.total(self) -> Int {
  claim result
    == @past.sum(outcome => Int(outcome.chicks))
      + (if @year.is_over() { @year.clutch.chick_count() } else { 0 })

  @outcomes().sum(outcome => Int(outcome.chicks))
}

fn Life.winters(self) -> Int {
  @past.size + (if @is_winter() { 1 } else { 0 })
}

// The loads that have gone into the pit, in winter or later. Year 1's were there already.
fn Life.loads_taken(self) -> Int { heaps_of(@past, @year.mound.compost.loads)[1..].sum() }

// The loads that lie in the scrub. Those that are chosen don't leave it until spring.
pub fn Life.scrub(self) -> Int {
  // No load is created or lost.
  claim result >= 0
  claim if @choice is some(loads) { loads <= result }
  claim result + @loads_taken() == if @winters() == 0 { 0 } else { 5 + 3 * (@winters() - 1) }

  if @winters() == 0 { return 0 }
  first_fall + later_fall * (@winters() - 1) - @loads_taken()
}

// How many loads fall in the winter after this year.
pub fn Life.winters_fall(self) -> Int {
  if @past.is_empty() { first_fall } else { later_fall }
}

pub fn Life.largest_choice(self) -> Int { min(most_loads, @scrub()) }

// This does nothing unless one of years 1 to 4 has just ended.
pub fn Life.begin_winter(edit self) {
  spec is_due = old (@year.is_over() and @number() <= 4 and not @is_winter())
  claim if not is_due { identical(self, old self) }

  // Nothing else changes, so no sand moves and no chick is counted again.
  claim if is_due { identical(self, Life { ..old self, choice: 3 }) }
  claim if is_due {
    @scrub() == old @scrub() + (if @number() == 1 { 5 } else { 3 })
  }

  if @year.is_over() and not @coming.is_empty() and not @is_winter() { @choice = first_choice }
}

// A choice that he can't make is ignored.
pub fn Life.choose(edit self, loads: Int) {
  spec is_allowed = old @is_winter() and 1 <= loads <= 6 and loads <= old @scrub()
  claim if is_allowed {
    @choice is some(chosen) and chosen == loads
  } else {
    @choice == old @choice
  }

  claim identical(self, Life { ..old self, choice: @choice })

  if @is_winter() and 1 <= loads <= @largest_choice() { @choice = loads }
}

// This does nothing unless it's winter.
pub fn Life.begin_spring(edit self) {
  claim if not old @is_winter() { identical(self, old self) }

  // Winter moves no sand, and each finished year still counts just once.
  claim identical(@year.mound.sand, old @year.mound.sand)
  claim @outcomes() == old @outcomes() and @total() == old @total()

  // The loads that leave the scrub are those that are now in the pit.
  claim if old @choice is some(loads) {
    @year.mound.compost.loads == loads and @scrub() == old @scrub() - loads
  }

  // It's the next year, with the weather that was drawn for it, and it begins as year 1 did.
  claim if old @is_winter() {
    @number() == old @number() + 1 and not @is_winter() and [@year.climate] + @coming == old @coming
  }

  claim if old @is_winter() { identical(@year.mound.heat, Heat()) }
  claim if old @is_winter() {
    @year.now == 36
      and @year.effort == 120
      and @year.clutch.eggs.is_empty()
      and @year.last_test is none
  }

  loads = @choice else return
  self = Life {
    past: @outcomes(),
    year: Year(@coming[0], loads, @year.mound.sand),
    coming: copy @coming[1..],
    choice: none,
  }
}

// A tick, a test or digging changes only the year that's being played, and leaves its heap the same
// size. It changes nothing at all once that year has ended.
spec fn Life.is_played_from(self, before: Life) -> Bool {
  identical(self, Life { ..before, year: @year })
    and identical(@year.climate, before.year.climate)
    and @year.mound.compost.loads == before.year.mound.compost.loads
    and (identical(self, before) or not (before.is_winter() or before.year.is_over()))
}

// These three say what the year's own rules make of it. The page reaches those rules through his
// life, which has to do just the same, so that all that's proved of a year holds for the page's
// calls.
spec fn after_tick(year: Year) -> Year {
  var after = copy year
  after.pass_tick()
  after
}

spec fn after_test(year: Year) -> Year fails Refusal {
  var after = copy year
  after.test_with_beak()
  after
}

spec fn after_digging(year: Year, bout: Bout) -> (Year, List<Dug>) {
  var after = copy year
  cells = digging.dig(edit after, bout)
  (after, cells)
}

pub fn Life.pass_tick(edit self) {
  claim identical(@year, after_tick(old @year))
  claim @is_played_from(old self)
  claim never panics
  claim terminates

  @year.pass_tick()
}

pub fn Life.test_with_beak(edit self) {
  claim if after_test(old @year) returns tested { succeeds and identical(@year, tested) }
  claim if after_test(old @year) fails refusal { fails refusal and identical(self, old self) }
  claim @is_played_from(old self)
  claim never panics

  @year.test_with_beak()
}

pub fn Life.dig(edit self, bout: Bout) -> List<Dug> {
  claim identical((@year, result), after_digging(old @year, bout))
  claim @is_played_from(old self)
  claim never panics
  claim terminates

  digging.dig(edit @year, bout)
}

// Why he can't add a load of leaves, if there's a reason.
pub fn Life.obstacle_to_leaves(self) -> Refusal? {
  spec is_able = not @year.is_over() and is_daytime(@year.now) and @year.effort >= 30
  claim if not is_able { result is not none and result == @year.obstacle(30) }
  claim (result == :pit_full) == (is_able and @year.mound.compost.loads == 6)
  claim (result == :no_leaves) == (is_able and @year.mound.compost.loads < 6 and @scrub() == 0)
  claim (result is none) == (is_able and @year.mound.compost.loads < 6 and @scrub() > 0)

  if @year.obstacle(load_cost) is some(refusal) { return refusal }
  if @year.mound.compost.loads == most_loads { return :pit_full }
  if @scrub() == 0 { :no_leaves } else { none }
}

// Fetches one load from the scrub into the pit.
pub fn Life.add_leaves(edit self) {
  claim succeeds == (old @obstacle_to_leaves() is none)
  claim if fails { identical(self, old self) }
  claim never panics

  spec before = old @year
  claim if succeeds { @year.has_gained_load(before) }
  claim identical(self, Life { ..old self, year: @year })

  // No load is created or lost, no sand moves, and no cell is any warmer yet.
  claim @scrub() + @year.mound.compost.loads == old @scrub() + before.mound.compost.loads
  claim identical(@year.mound.sand, before.mound.sand)
  claim identical(@year.mound.heat, before.mound.heat)

  // He can't spend what winter's choice is counting on, or rewrite a finished year.
  claim if old @is_winter() or before.is_over() { fails }
  claim @outcomes() == old @outcomes()

  if @obstacle_to_leaves() is some(refusal) { fail refusal }
  @year.add_load()
}
