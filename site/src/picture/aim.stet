// What a press or a drag on the picture asks him to do.
import ../rules/ground { Cell, ground_rows, pit_reach }
import ../rules/sand { Column, Move, Sand, column_count, middle }
import ./layout { Point, cell_height, column_at, ground_y }

pub const cells_per_kick = 5

// A press this far above the sand still counts, since a finger isn't exact.
const slack = 40.0

pub type Aim = probe | kick(Move)

// `start` is where the pointer was pressed, or just where it is if it's only hovering.
pub data Gesture { start: Point, end: Point, has_dragged: Bool = false }

pub fn Gesture.new(point: Point) -> Gesture { Gesture { start: point, end: point } }

pub fn Gesture.drag_to(edit self, point: Point) {
  @end = point
  if @is_long() { @has_dragged = true }
}

fn Gesture.is_long(self) -> Bool { (@end.x - @start.x).abs() > slack }

pub fn Gesture.aim(self, sand: Sand) -> Aim? {
  from = column_at(@start.x)
  is_on_mound = (from - middle).abs() < pit_reach[ground_rows - 1]
  if @start.y > ground_y {
    return if is_on_mound and not @has_dragged { :probe } else { none }
  }

  if @start.y < ground_y - cell_height * F64(sand.depth(from)) - slack { return none }
  if @is_long() { return :kick(Move { from, to: column_at(@end.x) }) }

  // Dragging back to the start is how to change your mind.
  if @has_dragged { return none }
  apron = if from < middle { 4 } else { column_count - 5 }
  :kick(Move { from, to: if is_on_mound { apron } else { middle } })
}
