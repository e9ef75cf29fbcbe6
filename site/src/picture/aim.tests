import ../helpers/years { year_left_until }
import ../rules/digging { dig }
import ../rules/weather { Climate }

fn aim_of(points: [(F64, F64)], is_mouse: Bool = true) -> Aim? {
  var gesture = Gesture(Point { x: points[0].0, y: points[0].1 }, is_mouse)
  for (x, y) in points { gesture.drag_to(Point { x, y }) }
  gesture.aim(Sand())
}

expect aim_of([(470.0, 230.0)]) == :kick(Move { from: 19, to: 4 })
expect aim_of([(100.0, 320.0), (105.0, 322.0)]) == :kick(Move { from: 4, to: 20 })
expect aim_of([(492.0, 230.0), (5000.0, -80.0)]) == :kick(Move { from: 20, to: 40 })
expect aim_of([(492.0, 230.0), (800.0, 230.0), (495.0, 230.0)]) is none
expect aim_of([(492.0, 380.0)]) == :probe
expect aim_of([(492.0, 50.0)]) is none and aim_of([(50.0, 450.0)]) is none

type Slide = Int where -60 <= it <= 60
type Slides = List<Slide> where it.size <= 4

// A pointer that's off the side of the picture is over the last column on that side.
fn column_under(x: Int) -> Column { x.floor_div(24).clamp(0, 40) }

fn is_drag(start: Int, x: Int, is_mouse: Bool) -> Bool {
  if is_mouse {
    column_under(x) != column_under(start) and (x - start).abs() >= 12
  } else {
    (x - start).abs() > 40
  }
}

test "wherever a press begins and goes, it's a click, a drag or nothing" (
  slides: Slides,
  is_mouse: Bool,
) {
  for start in 0..984 {
    path: List<Int> = [start] + slides.map(slide => start + slide)
    dragging = path.map(x => is_drag(start, x, is_mouse))
    expected: Aim? = if dragging.last() == true {
      :kick(Move { from: column_under(start), to: column_under(path[slides.size]) })
    } else if dragging.has(true) {
      none
    } else {
      aim_of([(F64(start), 330.0)])
    }

    expect aim_of(path.map(x => (F64(x), 330.0)), is_mouse) == expected
  }
}

type Times = Int where 1 <= it <= 16
type Step = kicks(Move, Times) | to_and_fro(Move, Times) | hours(Times)
type Steps = List<Step> where it.size <= 12

const tags = [
  "Can’t kick", "Kick 1 cell", "Kick 2 cells", "Kick 3 cells", "Kick 4 cells", "Kick 5 cells",
]

fn kick_as_tagged(edit year: Year, aimed: Move) {
  (promised, effort) = (Aim.kick(aimed).tag(year), year.effort)
  moved = dig(edit year, :kick(aimed)).size
  expect promised == tags[moved] and year.effort == effort - moved
}

test "after any digging and at any hour, the tag says what the kick then does" (steps: Steps) {
  var year = Year(Climate(1))
  for step in steps {
    match step {
      :kicks(aimed, times) => for _ in 0..times { kick_as_tagged(edit year, aimed) }
      :to_and_fro(aimed, times) => for _ in 0..times {
        kick_as_tagged(edit year, aimed)
        kick_as_tagged(edit year, Move { from: aimed.to, to: aimed.from })
      }
      :hours(hours) => year = year_left_until(year, year.now + 6 * hours)
    }
  }
}

test "a test is offered only while he has the six effort that it costs" {
  var year = Year(Climate(1))
  for turn in 0..120 {
    _ = year.kick(if turn % 2 == 0 { Move { from: 18, to: 22 } } else { Move { from: 22, to: 18 } })
    expect (Aim.probe.tag(year) == "Test with his beak") == (year.effort >= 6)
  }
}
