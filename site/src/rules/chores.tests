import random

fn worked(take sand: Sand, chore: Chore, cells: Int) -> Sand {
  for _ in 0..cells { sand.shift(chore.next_move(sand) else break) }
  sand
}

// Every shape that the sand passes through, in a random mix of drags and presses of the buttons.
fn shapes(seed: Int) -> List<Sand> {
  var generator = random.new(seed), sand = Sand(), seen = List<Sand>()
  for _ in 0..20 {
    if generator.below(3) == 0 {
      sand = worked(sand, Chore.all[generator.below(2)], 10)
    } else {
      kick = Move { from: generator.below(41), to: generator.below(41) }
      for _ in 0..5 { sand.shift(sand.settle(kick) else break) }
    }

    seen.push(sand)
  }

  seen
}

test "after any digging, scraping bares the whole crown" (seed: Int) {
  for sand in shapes(seed) {
    expect worked(sand, :scrape, 140).depths[17..=23] == [0, 0, 0, 0, 0, 0, 0]
  }
}

test "after any digging, raking puts eight cells over the chamber" (seed: Int) {
  for sand in shapes(seed) { expect worked(sand, :rake, 140).depth(20) >= 8 }
}
