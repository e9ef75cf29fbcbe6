// The temperature of every cell. Heat only passes between cells that touch, which is why whatever
// happens at the surface takes hours to reach the eggs.
import json { Json }
import ./ground { Cell, Material, ground_rows, material_at, row_count }
import ./sand { Sand, column_count, middle }
import ./weather { Weather }

pub const cell_count = column_count * row_count

// These are the shares of a difference in temperature that cross in one tick. A cell is wider than
// it's tall, so less crosses sideways.
const upward_rate = 0.15
const sideways_rate = 0.09
const surface_rate = 0.2

// No cell can pass on more than its whole difference in a tick, which would overshoot and grow.
claim every material: Material {
  upward_rate + max(upward_rate, surface_rate) + 2.0 * sideways_rate <= material.capacity
    and 0.0 < material.conductivity <= 1.0
}

// Full sun holds the surface this many degrees above the air.
const sun_degrees = 34.0

// The freshest, dampest leaves in the usual heap gain this much heat in a tick.
const rot_per_tick = 0.23
const deep_earth_degrees = 24.0

const materials: List<Material> = List.filled_by(cell_count, index => material_at(cell_at(index)))

pub type Heat { degrees: List<F64> }
  claim @degrees.size == cell_count

pub Heat is Json

fn index_of(cell: Cell) -> Int {
  // Each cell has a place of its own.
  claim 0 <= result < cell_count and cell_at(result) == cell

  cell.column * row_count + cell.row
}

fn cell_at(index: Int) -> Cell { Cell { column: index / row_count, row: index % row_count } }

// The leaves have been rotting since winter, so their warmth has already spread.
pub fn Heat.new() -> Heat {
  Heat.of(cell => {
    distance = (F64(cell.column - middle) / 11.0).hypot((F64(cell.row) - 3.5) / 5.8)
    18.0 + 21.0 * (-distance * distance).exp()
  })
}

pub fn Heat.of(degrees_at: fn(Cell) -> F64) -> Heat {
  // A cell is found to have the temperature that it was given.
  claim every cell: Cell { identical(result.at(cell), degrees_at(cell)) }

  Heat { degrees: List.filled_by(cell_count, index => degrees_at(cell_at(index))) }
}

pub fn Heat.at(self, cell: Cell) -> F64 { @degrees[index_of(cell)] }

// Play stays far inside a reading's scale. That's only tested, so it can't be a claim of the type.
pub fn Heat.is_on_scale(self) -> Bool {
  claim result == every cell: Cell { -50.0 <= @at(cell) <= 150.0 }

  for index in 0..cell_count {
    if not (-50.0 <= @at(cell_at(index)) <= 150.0) { return false }
  }

  true
}

// A cell of sand takes its warmth with it.
pub fn Heat.carry(edit self, from: Cell, to: Cell) {
  claim every cell: Cell {
    identical(@at(cell), (old self).at(if cell == to { from } else { cell }))
  }

  @degrees[index_of(to)] = @at(from)
}

// Lets one tick pass. `vigor` is how much heat the leaves are giving, from 0 to 1.5.
pub fn Heat.flow(edit self, sand: Sand, weather: Weather, vigor: F64) {
  var gains = @conducted(sand)
  outside = weather.air + sun_degrees * weather.sunshine
  for column, depth in sand.depths {
    bottom = column * row_count
    top = bottom + ground_rows + depth - 1
    gains[top] += surface_rate * (outside - @degrees[top])
    gains[bottom] += upward_rate * 0.1 * (deep_earth_degrees - @degrees[bottom])
    for index in bottom..=top {
      if materials[index] == :leaves { gains[index] += rot_per_tick * vigor }
      @degrees[index] += gains[index] / materials[index].capacity
    }
  }
}

// The heat that each cell gains from those that it touches.
fn Heat.conducted(self, sand: Sand) -> List<F64> {
  var gains = List.filled(cell_count, 0.0)
  for column, depth in sand.depths {
    height = ground_rows + depth
    next_height = if column + 1 < column_count { ground_rows + sand.depths[column + 1] } else { 0 }
    for row in 0..height {
      index = column * row_count + row
      if row + 1 < height { @exchange(edit gains, index, index + 1, upward_rate) }
      if row < next_height {
        @exchange(edit gains, index, index + row_count, sideways_rate)
      }
    }
  }

  gains
}

fn Heat.exchange(self, edit gains: [F64], one: Int, other: Int, rate: F64) {
  proved require 0 <= one < other < cell_count and gains.size == cell_count and 0.0 <= rate <= 1.0

  // One cell gains what the other loses, apart from rounding, and it's the warmer that loses.
  spec is_moderate = [@degrees[one], @degrees[other], old gains[one], old gains[other]].all(
    amount => amount.abs() <= 1000.0
  )
  claim if is_moderate {
    (gains[one] + gains[other] - (old gains[one] + old gains[other])).abs() <= 1e-11
  }

  claim if is_moderate {
    warmer = if @degrees[one] >= @degrees[other] { one } else { other }
    gains[warmer] <= (old gains)[warmer] + 1e-11
  }

  claim every index in 0..cell_count {
    index == one or index == other or identical(gains[index], old gains[index])
  }

  conductivity = min(materials[one].conductivity, materials[other].conductivity)
  passed = rate * conductivity * (@degrees[one] - @degrees[other])
  gains[one] -= passed
  gains[other] += passed
}
