// What a press, a drag or a key on the picture asks him to do.
import ../rules/digging { cells_to_kick }
import ../rules/ground { Cell, ground_rows, pit_reach }
import ../rules/reading { show_degrees }
import ../rules/sand { Column, Move, Sand, column_count, middle }
import ../rules/year { Year, test_cost }
import ./layout { Point, cell_height, cell_width, column_at, ground_y }

// A finger isn't exact. So a press this far above the sand still counts, and a finger that slides
// this far still clicks.
const slack = 40.0

pub type Aim = probe | kick(Move)

// The words that go with an aim. It's none if the aim isn't shown.
pub fn Aim.tag(self, year: Year) -> Text? {
  match self {
    :probe => if year.obstacle(test_cost) is none { "Test with his beak" } else { none }
    :kick(move) => kick_tag(move, year)
  }
}

fn kick_tag(move: Move, year: Year) -> Text {
  cells = cells_to_kick(year, move)
  var label = if cells == 0 { "Can’t kick" } else { "Kick {cells.with_noun("cell", "cells")}" }
  if year.senses_heat() {
    label += " · {show_degrees(year.mound.reading_at(year.mound.top(move.from)))}"
  }

  label
}

// `start` is where the pointer was pressed, or just where it is if it's only hovering.
pub data Gesture { start: Point, end: Point, is_mouse: Bool, has_dragged: Bool = false }

pub fn Gesture.new(point: Point, is_mouse: Bool) -> Gesture {
  Gesture { start: point, end: point, is_mouse }
}

pub fn Gesture.drag_to(edit self, point: Point) {
  @end = point
  if @is_long() { @has_dragged = true }
}

fn Gesture.is_long(self) -> Bool {
  sideways = (@end.x - @start.x).abs()
  if not @is_mouse { return sideways > slack }
  sideways >= cell_width / 2.0 and column_at(@end.x) != column_at(@start.x)
}

pub fn Gesture.aim(self, sand: Sand) -> Aim? {
  from = column_at(@start.x)
  if @start.y > ground_y {
    return if is_on_mound(from) and not @has_dragged { :probe } else { none }
  }

  if @start.y < ground_y - cell_height * F64(sand.depth(from)) - slack { return none }
  if @is_long() { return :kick(Move { from, to: column_at(@end.x) }) }

  // Dragging back to the start is how to change your mind.
  if @has_dragged { return none }
  :kick(usual_kick(from))
}

fn is_on_mound(column: Column) -> Bool { (column - middle).abs() < pit_reach[ground_rows - 1] }

// Unless he's told where, he kicks sand off the mound, or else onto it.
fn usual_kick(from: Column) -> Move {
  apron = if from < middle { 4 } else { column_count - 5 }
  Move { from, to: if is_on_mound(from) { apron } else { middle } }
}

// The first press of an arrow key aims this kick, and each later one nudges it.
pub const first_kick = usual_kick(middle)

pub fn nudged(kick: Move, step: Int, moves_target: Bool) -> Move {
  if moves_target {
    return Move { ..kick, to: Column.of(kick.to + step) else kick.to }
  }

  usual_kick(Column.of(kick.from + step) else kick.from)
}
