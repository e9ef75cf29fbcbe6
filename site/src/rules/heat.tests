import random
import ./calendar { at }
import ./compost { Compost }
import ./mound { Mound }
import ./sand { Move }
import ./weather { Climate, Kind }

// Besides random dragging, these are the extremes, and a comb that's steeper than dragging can
// make.
type Shape = dragged(seed: Int) | heaped_left | heaped_high | heaped_right | comb

fn sand_of(shape: Shape) -> Sand {
  match shape {
    :dragged(seed) => dragged(seed)
    :heaped_left => heaped_on(0)
    :heaped_high => heaped_on(20)
    :heaped_right => heaped_on(40)
    :comb => combed()
  }
}

fn drag(edit sand: Sand, kick: Move, times: Int) {
  for _ in 0..times { sand.shift(sand.settle(kick) else return) }
}

fn dragged(seed: Int) -> Sand {
  var sand = Sand(), generator = random.new(seed)
  for _ in 0..30 {
    drag(
      edit sand,
      Move { from: generator.below(41), to: generator.below(41) },
      generator.below(80),
    )
  }

  sand
}

fn heaped_on(to: Int) -> Sand {
  var sand = Sand()
  for from in 0..41 { drag(edit sand, Move { from, to }, 12) }
  sand
}

fn combed() -> Sand {
  var sand = Sand()
  for to in 9..=31 by 2 {
    for from in 0..41 {
      if 9 <= from <= to and from % 2 == 1 { continue }
      while sand.allows(Move { from, to }) { sand.shift(Move { from, to }) }
    }
  }

  sand
}

expect sand_of(:heaped_left).depth(0) == 12 and sand_of(:heaped_right).depth(40) == 12
expect sand_of(:heaped_high).depth(20) >= 11
expect sand_of(:comb).depths[18..=22] == [0, 12, 0, 12, 0]

// Each cell is at one extreme or the other, which is the hardest case for the heat to even out.
fn speckled(seed: Int) -> Heat {
  var generator = random.new(seed)
  Heat { degrees: List.filled_by(cell_count, _ => F64(generator.below(2)) * 80.0) }
}

const cells = List.filled_by(41 * 20, number => Cell { column: number % 41, row: number / 41 })

fn is_solid(sand: Sand, column: Int, row: Int) -> Bool {
  0 <= column < 41 and 0 <= row < 8 + sand.depth(column)
}

// A plain model of one tick, which takes a cell at a time and looks at its four sides.
fn modeled(heat: Heat, sand: Sand, weather: Weather, vigor: F64, cell: Cell) -> F64 {
  here = heat.at(cell)
  if not is_solid(sand, cell.column, cell.row) { return here }

  material = material_at(cell)
  var gain = if material == :leaves { 0.23 * vigor } else { 0.0 }
  for (across, up, rate) in [(-1, 0, 0.09), (1, 0, 0.09), (0, -1, 0.15), (0, 1, 0.15)] {
    if not is_solid(sand, cell.column + across, cell.row + up) { continue }
    side = Cell { column: cell.column + across, row: cell.row + up }
    conductivity = min(material.conductivity, material_at(side).conductivity)
    gain += rate * conductivity * (heat.at(side) - here)
  }

  if not is_solid(sand, cell.column, cell.row + 1) {
    gain += 0.2 * (weather.air + 34.0 * weather.sunshine - here)
  }

  if cell.row == 0 { gain += 0.015 * (24.0 - here) }
  here + gain / material.capacity
}

test "on any shape, a tick agrees with the plain model" (shape: Shape, seed: Int) {
  (sand, before) = (sand_of(shape), speckled(seed))
  weather = Weather { air: 17.0, sunshine: 0.6 }
  var after = copy before
  after.flow(sand, weather, 0.7)
  for cell in cells {
    expect after.at(cell).is_near(modeled(before, sand, weather, 0.7, cell), 1e-9)
  }
}

test "on any shape, conduction makes no heat and loses none" (shape: Shape, seed: Int) {
  sand = sand_of(shape)
  gains = speckled(seed).conducted(sand)
  solid = cells.filter(cell => is_solid(sand, cell.column, cell.row))
  expect solid.sum(cell => gains[index_of(cell)]).abs() < 1e-9
  expect gains.sum(gain => gain.abs()) > 1000.0
}

test "on any shape, only the leaves can take a cell past the hottest or the coldest" (
  shape: Shape,
  seed: Int,
  is_hot: Bool,
) {
  var heat = speckled(seed)
  heat.flow(sand_of(shape), Weather { air: if is_hot { 80.0 } else { 0.0 } }, 1.0)
  for cell in cells {
    expect 0.0 <= heat.at(cell) <= if material_at(cell) == :leaves { 80.2 } else { 80.0 }
  }
}

// The coldest air is 0°, and the strongest sun holds the surface at nearly 80°.
fn is_earthly(heat: Heat) -> Bool { heat.degrees.all(degrees => 0.0 < degrees < 80.0) }

test "any shape that's left for a year stays from 0° to 80°" (shape: Shape, seed: Int) {
  set_time_limit(120s)
  climate = Climate(seed)
  var mound = Mound { ..Mound(), sand: sand_of(shape) }
  for tick in at(1, 6)..at(25, 2) {
    mound.pass_tick(climate.weather(tick))
    expect is_earthly(mound.heat)
  }
}

test "a mound that's dug all year stays from 0° to 80°" (kicks: List<Move>, seed: Int) {
  set_time_limit(120s)
  climate = Climate(seed)
  var mound = Mound()
  for tick in at(1, 6)..at(25, 2) {
    // He keeps at each kick for ten hours.
    if not kicks.is_empty() and mound.sand.settle(kicks[tick / 60 % kicks.size]) is some(move) {
      mound.shift(move)
    }

    mound.pass_tick(climate.weather(tick))
    expect is_earthly(mound.heat)
  }
}

// A Cold year's air is 3° colder than that, and a Warm one's 4° warmer.
test "in any kind of year, the smallest and the biggest heap stay from −3° to 84°" {
  set_time_limit(120s)
  kind = each(Kind.all)
  climate = Climate(each(1, 2), kind)
  sand = sand_of(each(Shape.dragged(1), Shape.heaped_left, Shape.heaped_high, Shape.comb))
  var mound = Mound { ..Mound(), sand, compost: Compost(kind, each(1, 6)) }
  for tick in at(1, 6)..at(25, 2) {
    mound.pass_tick(climate.weather(tick))
    expect mound.heat.degrees.all(degrees => -3.0 < degrees < 84.0)
  }
}
