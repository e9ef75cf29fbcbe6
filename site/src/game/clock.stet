// The clock, which turns the screen's frames into his ticks, and tells what each tick has brought.
import ../game
import ../rules/calendar { is_daytime, strikes, ticks_per_hour, waking_hour }
import ../sound
import ../words
import ./acting
import ./notice

// He can do nothing at night, so it passes quickly.
const day_ticks_per_second = 4.0
const night_ticks_per_second = 16.0
const fast_forward = 3.0
const ticks_between_saves = 2 * ticks_per_hour

// The clock stops twice a day, so that there's time to prepare for the sun and for the night.
const stopping_hours = [waking_hour, 16]

pub var is_running = false
pub var is_fast = false

// How much of the next tick has passed, from 0 to 1.
pub var tick_share = 0.0

task begin_afresh {
  restart on game.take_ups

  stop_on_tick()
}

fn stop_on_tick() {
  @is_running = false
  @tick_share = 0.0
}

// The save is also what pauses any other tab.
pub fn toggle() {
  @is_running = not @is_running and not game.life.year.is_over()
  game.save()
}

pub fn pause() {
  if @is_running { toggle() }
}

pub fn toggle_speed() { @is_fast = not @is_fast }

task keep_time {
  var last_frame = await Window.next_frame()
  loop {
    now = await Window.next_frame()

    // A hidden tab gets no frames, and the eggs shouldn't cook while nobody is looking.
    seconds = min(now - last_frame, 250.0) / 1000.0
    last_frame = now
    if @is_running { pass_time(seconds) }
    acting.advance(seconds)
  }
}

fn pass_time(seconds: F64) {
  pace = if is_daytime(game.life.year.now) { day_ticks_per_second } else { night_ticks_per_second }
  @tick_share += seconds * pace * (if @is_fast { fast_forward } else { 1.0 })
  while @tick_share >= 1.0 {
    @tick_share -= 1.0
    pass_tick()
    now = game.life.year.now
    if stopping_hours.any(hour => strikes(now, hour)) or game.life.year.is_over() { stop_on_tick() }
    if not @is_running or now % ticks_between_saves == 0 { game.save() }
  }
}

fn pass_tick() {
  stages = game.life.year.clutch.eggs.map(egg => egg.stage)
  game.change(life => life.pass_tick())
  if game.life.year.clutch.eggs.size > stages.size { sound.play(:boom) }
  for number, before in stages {
    egg = game.life.year.clutch.eggs[number]
    if egg.stage == before or (before is :digging(_) and egg.stage != :away) { continue }
    notice.announce(words.describe_egg(egg))
    sound.play(if egg.has_hatched() { :peep } else { :sigh })
    if egg.stage == :away { acting.release_chick(egg.cell.column) }
  }
}
