// The game in progress: the year, its clock, and what the player can do to them.
import ./rules/calendar { is_daytime, strikes, waking_hour }
import ./rules/weather { Climate }
import ./rules/year { Year }

// He can do nothing at night, so it passes quickly.
const day_ticks_per_second = 4.0
const night_ticks_per_second = 16.0
const fast_forward = 3.0

pub var year = Year(Climate(Random.below(1_000_000)))
pub var is_running = false
pub var is_fast = false

// How much of the next tick has passed, from 0 to 1.
pub var tick_share = 0.0

pub fn toggle_clock() { @is_running = not @is_running and not @year.is_over() }

pub fn toggle_speed() { @is_fast = not @is_fast }

task keep_time {
  var last_frame = await Window.next_frame()
  loop {
    now = await Window.next_frame()

    // A hidden tab gets no frames, and the eggs shouldn't cook while nobody is looking.
    seconds = min(now - last_frame, 250.0) / 1000.0
    last_frame = now
    if @is_running { pass_time(seconds) }
  }
}

// The clock stops at each dawn, so that there's time to plan the day.
fn pass_time(seconds: F64) {
  pace = if is_daytime(@year.now) { day_ticks_per_second } else { night_ticks_per_second }
  @tick_share += seconds * pace * (if @is_fast { fast_forward } else { 1.0 })
  while @tick_share >= 1.0 {
    @tick_share -= 1.0
    @year.pass_tick()
    if strikes(@year.now, waking_hour) or @year.is_over() {
      @is_running = false
      @tick_share = 0.0
    }
  }
}
