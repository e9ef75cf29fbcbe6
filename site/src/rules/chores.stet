// His two everyday jobs, which choose where to kick so that the player needn't aim.
import ./sand { Column, Move, Sand, column_count, middle }

// The crown is the mound's flat top, over the eggs. Past the mound's foot is the apron, where he
// spreads sand to warm or cool. Both are measured from the middle.
const crown_reach = 3
const foot_reach = 8

// He rakes until the crown is this deep.
const full_heap = 8

const columns: List<Column> = List.filled_by(column_count, column => column)
const mound = columns.filter(column => distance(column) <= foot_reach)
const apron = columns.filter(column => distance(column) > foot_reach)

pub const cells_per_chore = 10

pub type Chore = scrape | rake

// It's none once the job is done. He digs only where no wall would cave in, and drops a cell only
// where it would stay, so that a trench or a wall in one place doesn't stop him in the others.
pub fn Chore.next_move(self, sand: Sand) -> Move? {
  kick = match self {
    :scrape => try outward_kick(sand)
    :rake => try inward_kick(sand)
  }

  sand.settle(kick)
}

fn outward_kick(sand: Sand) -> Move? {
  sources = mound.filter(column => sand.can_give(column))
  targets = apron.filter(column => sand.can_hold(column))
  Move {
    from: try sources.max_by(column => (sand.depth(column) - flank(column), -distance(column))),
    to: try targets.min_by(column => (sand.depth(column), -distance(column))),
  }
}

fn inward_kick(sand: Sand) -> Move? {
  sources = apron.filter(column => sand.can_give(column))
  targets =
    mound.filter(column => sand.can_hold(column) and sand.depth(column) + flank(column) < full_heap)
  Move {
    from: try sources.max_by(column => (sand.depth(column), distance(column))),
    to: try targets.min_by(column => (sand.depth(column) + flank(column), -distance(column))),
  }
}

fn distance(column: Column) -> Int { (column - middle).abs() }

// How far a column is beyond the crown. A heap falls by that much, and a crater's wall rises by it.
fn flank(column: Column) -> Int { max(distance(column) - crown_reach, 0) }
