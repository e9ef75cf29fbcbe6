import random
import ../helpers/years { worked }
import ./mound { Mound }

// Every shape that the sand passes through, in a random mix of drags and presses of the buttons.
fn shapes(seed: Int) -> List<Mound> {
  var generator = random.new(seed), shape = Mound(), seen = List<Mound>()
  for _ in 0..20 {
    if generator.below(3) == 0 {
      shape = worked(shape, Chore.all[generator.below(2)], 10)
    } else {
      kick = Move { from: generator.below(41), to: generator.below(41) }
      for _ in 0..5 { shape.shift(shape.sand.settle(kick) else break) }
    }

    seen.push(shape)
  }

  seen
}

test "after any digging, scraping bares the whole crown" (seed: Int) {
  for shape in shapes(seed) {
    expect worked(shape, :scrape, 140).sand.depths[17..=23] == [0, 0, 0, 0, 0, 0, 0]
  }
}

test "after any digging, raking puts eight cells over the chamber" (seed: Int) {
  for shape in shapes(seed) { expect worked(shape, :rake, 140).sand.depth(20) >= 8 }
}
