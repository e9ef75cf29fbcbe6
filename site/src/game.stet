// The game in progress: his life, its clock, and what the player can do to them.
import ./game/save { browser_save }
import ./picture/animation { Clod, Animation }
import ./rules/calendar { is_daytime, strikes, ticks_per_hour, waking_hour }
import ./rules/chores { Chore }
import ./rules/digging { Bout }
import ./rules/life { Life }
import ./rules/outlook { outlook, run_ahead }
import ./rules/reading { Reading }
import ./rules/sand { Move }
import ./sound
import ./words

// He can do nothing at night, so it passes quickly.
const day_ticks_per_second = 4.0
const night_ticks_per_second = 16.0
const fast_forward = 3.0
const ticks_between_saves = 2 * ticks_per_hour

// The clock stops twice a day, so that there's time to prepare for the sun and for the night.
const stopping_hours = [waking_hour, 16]

// The tab that last played has the say.
live saved = browser_save(on.other_tab: take_up(value))
pub live bests = @saved.bests

pub var life = @saved.life else new_life()
pub live year = @life.year
pub var animation = Animation(@year)
pub var notice = ""
pub var is_running = false
pub var is_fast = false

// The last day of this year on which a hint was asked for.
pub var hinted_day: Int? = none

// How much of the next tick has passed, from 0 to 1.
pub var tick_share = 0.0

pub live expected = outlook(@year)

// The mound as it was before this tick's digging and leaves.
var unworked = @year.mound

// The outlook of that mound, to show what difference his work has made.
pub var before_work: List<Reading>? = none

fn new_life() -> Life { Life(Random.below(1_000_000)) }

pub fn start_over() {
  take_up(new_life())
  save()
}

pub fn begin_winter() {
  @life.begin_winter()
  save()
}

pub fn choose(loads: Int) {
  @life.choose(loads)
  save()
}

pub fn begin_spring() {
  var next = copy @life
  next.begin_spring()
  take_up(next)
  save()
}

fn take_up(take other: Life) {
  @animation = Animation(other.year)
  @life = other
  @is_running = false
  @tick_share = 0.0
  forget_work()
  @hinted_day = none
  @notice = ""
}

fn save() { @saved.write(@life) }

pub fn toggle_clock() {
  @is_running = not @is_running and not @year.is_over()
  save()
}

pub fn pause() {
  if @is_running { toggle_clock() }
}

pub fn toggle_speed() { @is_fast = not @is_fast }

pub fn ask_for_hint() { @hinted_day = @year.day() }

action announce(news: Text) {
  restart if running

  @notice = news
  await sleep(4s)
  @notice = ""
}

task keep_first_life {
  if @saved.is_refused {
    announce("The saved year couldn’t be read, so a new one has begun.")
  }

  // It's saved at once, so that a reload can't draw its weather again.
  if @saved.life is none { save() }
}

pub fn test_with_beak() {
  @life.test_with_beak() catch refusal { return announce(words.explain(refusal)) }
  @animation.errands.push(:probe)
  save()
}

pub fn add_leaves() {
  @life.add_leaves() catch refusal { return announce(words.explain(refusal)) }
  @animation.fetch_load()
  note_work()
  save()
}

pub fn do_chore(chore: Chore) { dig(:chore(chore), words.chore_done(chore)) }

pub fn kick(aimed: Move) { dig(:kick(aimed), words.explain(:no_sand)) }

// `excuse` is what to say if there isn't even one cell to move.
fn dig(bout: Bout, excuse: Str) {
  if @year.obstacle(1) is some(refusal) { return announce(words.explain(refusal)) }
  clods = @life.dig(bout).map(cell => Clod { move: cell.move, degrees: cell.degrees })
  if clods.is_empty() { return announce(excuse) }
  @animation.add_kicks(clods)
  note_work()
  save()
}

fn note_work() {
  if @before_work is none and @expected is not none { @before_work = run_ahead(@year, @unworked) }
}

fn forget_work() {
  @unworked = @year.mound
  @before_work = none
}

task keep_time {
  var last_frame = await Window.next_frame()
  loop {
    now = await Window.next_frame()

    // A hidden tab gets no frames, and the eggs shouldn't cook while nobody is looking.
    seconds = min(now - last_frame, 250.0) / 1000.0
    last_frame = now
    if @is_running { pass_time(seconds) }
    @animation.advance(seconds, @year)
    if @animation.clods.any(clod => clod.age == 0.0) { sound.play(:scuff) }
  }
}

fn pass_time(seconds: F64) {
  pace = if is_daytime(@year.now) { day_ticks_per_second } else { night_ticks_per_second }
  @tick_share += seconds * pace * (if @is_fast { fast_forward } else { 1.0 })
  while @tick_share >= 1.0 {
    @tick_share -= 1.0
    pass_tick()
    if stopping_hours.any(hour => strikes(@year.now, hour)) or @year.is_over() {
      @is_running = false
      @tick_share = 0.0
    }

    if not @is_running or @year.now % ticks_between_saves == 0 { save() }
  }
}

fn pass_tick() {
  egg_stages = @year.clutch.eggs.map(egg => egg.stage)
  @life.pass_tick()
  forget_work()
  if @year.clutch.eggs.size > egg_stages.size { sound.play(:boom) }
  for number, before in egg_stages {
    egg = @year.clutch.eggs[number]
    if egg.stage == before or (before is :digging(_) and egg.stage != :away) { continue }
    announce(words.describe_egg(egg))
    sound.play(if egg.has_hatched() { :peep } else { :sigh })
    if egg.stage == :away { @animation.release_chick(egg.cell.column) }
  }
}
