// What's moving in the picture. The rules move sand at once, and this acts that out afterward, so
// nothing here can change the game.
import ../rules/sand { Move, middle }
import ../rules/year { Year }
import ./layout { Point, between, column_x, surface_y, width }

pub const flight_seconds = 0.5
pub const probing_seconds = 0.7
pub const settling_seconds = 1.4
const kicking_seconds = 0.09
const sweeping_seconds = 0.3
const running_speed = 900.0
const hauling_speed = 380.0
const strolling_speed = 170.0
const chick_speed = 110.0

// He keeps this far from the picture's edges, so that all of him shows.
const margin = 70.0
const perch_x = column_x(middle - 4)

pub data Clod { move: Move, degrees: F64, age: F64 = 0.0 }

// To fetch a load of leaves, he gathers it in the scrub, and then delivers it to the mound.
pub type Errand = kick(Clod) | probe | gather | deliver

pub type Activity = standing | running | kicking | probing

// `facing` is 1 for right and -1 for left. `busy_for` goes on down past 0 while he's idle.
pub data Cock {
  x: F64 = perch_x,
  facing: F64 = 1.0,
  activity: Activity = :standing,
  busy_for: F64 = 0.0,
  has_load: Bool = false,
}

// A load of leaves on its way down into the pit, from where he stood to kick it.
pub data Shower { x: F64, age: F64 = 0.0 }

// A chick that has surfaced, and is making for the scrub.
pub data Runner { x: F64, facing: F64 }

pub data Animation {
  depths: List<F64>,
  glow: F64,
  cock: Cock = Cock {},
  errands: List<Errand> = [],
  clods: List<Clod> = [],
  showers: List<Shower> = [],
  runners: List<Runner> = [],
  seconds: F64 = 0.0,
}

pub fn Animation.new(year: Year) -> Animation {
  Animation { depths: year.mound.sand.depths.map(depth => F64(depth)), glow: full_glow(year) }
}

fn full_glow(year: Year) -> F64 {
  if year.senses_heat() { 1.0 } else { 0.0 }
}

pub fn Animation.on_sand(self, x: F64) -> Point { Point { x, y: surface_y(@depths, x) } }

pub fn Animation.release_chick(edit self, column: Int) {
  @runners.push(Runner { x: column_x(column), facing: if column < middle { -1.0 } else { 1.0 } })
}

// He takes them in one sweep from the nearer end, and doesn't dash to and fro.
pub fn Animation.add_kicks(edit self, clods: [Clod]) {
  direction = if @cock.x < column_x(middle) { 1 } else { -1 }
  for clod in clods.sorted_by(it => it.move.from * direction) { @errands.push(:kick(clod)) }
}

pub fn Animation.fetch_load(edit self) { @errands.extend([:gather, :deliver]) }

pub fn Animation.advance(edit self, seconds: F64, year: Year) {
  @seconds += seconds
  for edit clod in @clods { clod.age += seconds }
  @clods.retain(clod => clod.age < flight_seconds)
  for edit shower in @showers { shower.age += seconds }
  @showers.retain(shower => shower.age < settling_seconds)
  for edit runner in @runners { runner.x += runner.facing * chick_speed * seconds }
  @runners.retain(runner => -30.0 < runner.x < width + 30.0)

  // The further behind he is, the more he hurries.
  @run_errands(seconds * (1.0 + F64(@errands.size) / 10.0))
  if @errands.is_empty() and @cock.busy_for < -0.2 { @cock.idle(seconds) }

  ease = 1.0 - (-14.0 * seconds).exp()
  for column, depth in @settled_depths(year) {
    @depths[column] = between(@depths[column], F64(depth), ease)
  }

  @glow += (full_glow(year) - @glow).clamp(-seconds, 2.5 * seconds)
}

// The sand that's lying still: it includes what he has yet to kick, and not what has yet to land.
fn Animation.settled_depths(self, year: Year) -> List<Int> {
  var depths: List<Int> = year.mound.sand.depths.map(depth => Int(depth))
  for clod in @clods { depths[clod.move.to] -= 1 }
  for errand in @errands {
    :kick(clod) = errand else continue
    depths[clod.move.from] += 1
    depths[clod.move.to] -= 1
  }

  depths
}

fn Animation.run_errands(edit self, seconds: F64) {
  if not @errands.is_empty() { @cock.busy_for = max(@cock.busy_for, 0.0) }
  @cock.busy_for -= seconds
  while @cock.busy_for < 0.0 and not @errands.is_empty() {
    (x, reach) = match @errands[0] {
      :kick(clod) => (column_x(clod.move.from).clamp(margin, width - margin), 30.0)
      :probe => (column_x(middle) - 40.0, 1.0)
      :gather => (margin, 1.0)
      :deliver => (perch_x, 1.0)
    }

    speed = if @cock.has_load { hauling_speed } else { running_speed }
    if not @cock.approach(x, reach, speed * seconds) { return }
    @perform(@errands.remove(0))
  }
}

fn Animation.perform(edit self, errand: Errand) {
  match errand {
    :probe => @cock = Cock { ..@cock, facing: 1.0, activity: :probing, busy_for: probing_seconds }
    :kick(clod) => {
      // He kicks backward, so he faces away from where the sand is going.
      facing = if clod.move.to < clod.move.from { 1.0 } else { -1.0 }
      @cock = Cock { ..@cock, facing, activity: :kicking, busy_for: kicking_seconds }
      @clods.push(clod)
    }
    :gather => @cock.sweep_leaves(has_load: true)
    :deliver => {
      @cock.sweep_leaves(has_load: false)
      @showers.push(Shower { x: @cock.x })
    }
  }
}

// The leaves come from the scrub on the left, and he sweeps them backward.
fn Cock.sweep_leaves(edit self, has_load: Bool) {
  self = Cock { ..self, facing: -1.0, activity: :kicking, busy_for: sweeping_seconds, has_load }
}

// Takes a step toward `x` if it's out of reach, and returns whether he has arrived.
fn Cock.approach(edit self, x: F64, reach: F64, step: F64) -> Bool {
  if (x - @x).abs() > reach {
    // With a load he goes on sweeping, and backs toward it.
    if not @has_load {
      @facing = (x - @x).sign()
      @activity = :running
    }

    @x += (x - @x).clamp(-step, step)
  }

  (x - @x).abs() <= reach
}

// After a moment's rest he strolls back to the rim, out of the hen's way.
fn Cock.idle(edit self, seconds: F64) {
  @activity = :standing
  if @busy_for < -1.5 and @approach(perch_x, 1.0, strolling_speed * seconds) { @facing = 1.0 }
}
