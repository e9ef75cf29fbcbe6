import ./heat { Heat }

fn mound_at(degrees: F64) -> Mound { Mound { ..Mound(), heat: Heat.of(_ => degrees) } }

test "the hen's range includes both of its ends" {
  (degrees, verdict, eggs) = each(
    (31.9, Verdict.too_cold, 0),
    (32.0, Verdict.laid, 1),
    (36.0, Verdict.laid, 1),
    (36.1, Verdict.too_hot, 0),
  )
  var clutch = Clutch()
  expect clutch.host_hen(0, mound_at(degrees)).verdict == verdict
  expect clutch.eggs.size == eggs
}

test "a full chamber takes no more eggs, until one has hatched" {
  var clutch = Clutch()
  mound = mound_at(34.0)
  for _ in 0..7 { expect clutch.host_hen(0, mound).verdict == :laid }
  expect clutch.host_hen(0, mound).verdict == :no_room
  for now in 1..=576 { clutch.pass_tick(now, mound) }
  expect clutch.host_hen(576, mound).verdict == :laid
}

test "eggs in the same chamber fare differently" {
  var clutch = Clutch()
  mound = Mound { ..Mound(), heat: Heat.of(cell => 34.0 + 6.0 * F64(cell.column - 20)) }
  for _ in 0..3 { _ = clutch.host_hen(0, mound) }
  for now in 1..=603 { clutch.pass_tick(now, mound) }
  expect clutch.eggs.map(egg => egg.stage) == [:lost(:chilled), :lost(:overheated), :away]
  expect clutch.chick_count() == 1
}
