fn aim_of(points: [(F64, F64)]) -> Aim? {
  var gesture = Gesture(Point { x: points[0].0, y: points[0].1 })
  for (x, y) in points { gesture.drag_to(Point { x, y }) }
  gesture.aim(Sand())
}

expect aim_of([(470.0, 230.0)]) == :kick(Move { from: 19, to: 4 })
expect aim_of([(100.0, 320.0), (105.0, 322.0)]) == :kick(Move { from: 4, to: 20 })
expect aim_of([(492.0, 230.0), (5000.0, -80.0)]) == :kick(Move { from: 20, to: 40 })
expect aim_of([(492.0, 230.0), (800.0, 230.0), (495.0, 230.0)]) is none
expect aim_of([(492.0, 380.0)]) == :probe
expect aim_of([(492.0, 50.0)]) is none and aim_of([(50.0, 450.0)]) is none
