import ../helpers/years { worked }
import ./calendar { at, ticks_per_hour }
import ./chores { Chore }
import ./weather { Climate }

const clear_days = Climate { skies: [] }

fn waited(take mound: Mound, from: Int, hours: Int) -> Mound {
  for tick in from..from + hours * ticks_per_hour { mound.pass_tick(clear_days.weather(tick)) }
  mound
}

fn spent_mound(degrees: F64) -> Mound {
  Mound { ..Mound(), heat: Heat.of(_ => degrees), compost: Compost { fuel: 0.0 } }
}

test "every cell has a reading of its own" {
  mound = Mound { ..Mound(), heat: Heat.of(cell => F64(cell.row) * 5.0 + F64(cell.column) / 10.0) }
  for row in 0..20 {
    for column in 0..41 {
      expect mound.reading_at(Cell { column, row }) == row * 50 + column
    }
  }

  expect mound.chamber() == 6 * 50 + 20
}

test "nothing changes when everything is as warm as the air" {
  var mound = spent_mound(24.0)
  mound.pass_tick(Weather { air: 24.0 })
  expect mound.heat == Heat.of(_ => 24.0)
}

test "baring the chamber to the sun is hardly felt in half an hour, and is hours later" {
  morning = waited(Mound(), at(1, 6), 4)
  bared = worked(morning, :scrape, 60)
  var (left, opened) = (copy morning, copy bared)
  for tick in at(1, 10)..at(1, 10) + 3 {
    left.pass_tick(clear_days.weather(tick))
    opened.pass_tick(clear_days.weather(tick))
  }

  expect 0 <= opened.chamber() - left.chamber() < 15
  expect waited(bared, at(1, 10), 4).chamber() - waited(morning, at(1, 10), 4).chamber() > 100
}

test "under four cells of sand, the noon sun reaches the chamber at eight in the evening" {
  low = worked(Mound(), :scrape, 18)
  hottest =
    List.filled_by(24, hours => hours).max_by(hours => waited(low, at(1, 6), hours).chamber())
  expect hottest == 14
}

test "in spring the heat comes from the leaves" {
  dead = Mound { ..Mound(), compost: Compost { dampness: 0.0 } }
  expect waited(Mound(), at(1, 6), 48).chamber() > 350
  expect waited(dead, at(1, 6), 48).chamber() <= 300
}

test "each load of leaves adds as much warmth as the last" {
  warmth = List.filled_by(6, less => {
    mound = Mound { ..Mound(), compost: Compost(:usual, less + 1) }
    waited(mound, at(1, 6), 48).heat.at(chamber_heart)
  })

  step = warmth[1] - warmth[0]
  expect step > 1.0
  for more in 2..6 { expect (warmth[more] - warmth[more - 1]).is_near(step, 1e-9) }
}

test "in summer the heat comes from the sun, and a high pile keeps it out" {
  low = worked(spent_mound(34.0), :scrape, 18)
  expect waited(low, at(10, 6), 12).chamber() > 380
  expect waited(worked(low, :rake, 48), at(10, 6), 12).chamber() < 360
}

test "in autumn, sand that's been warmed and raked in does more than a pile that's left shut" {
  shut = waited(worked(spent_mound(33.0), :rake, 24), at(19, 9), 24)
  sunned = waited(worked(shut, :scrape, 48), at(20, 9), 6)
  raked = waited(worked(sunned, :rake, 48), at(20, 15), 9)
  expect raked.chamber() > waited(shut, at(20, 9), 15).chamber() + 30
}

test "scraping opens a crater, and raking builds a flat-topped heap" {
  expect worked(Mound(), :scrape, 58).sand.depths[12..=28]
    == [3, 4, 4, 3, 1, 0, 0, 0, 0, 0, 0, 0, 1, 3, 4, 4, 3]
  expect worked(Mound(), :rake, 7).sand.depths[12..=28]
    == [3, 4, 5, 5, 6, 7, 7, 7, 7, 7, 7, 7, 6, 5, 5, 4, 3]
}

test "each chore comes to an end" (chore: Chore) {
  sand = worked(Mound(), chore, 140).sand
  expect chore.next_move(sand) is none
}
