// All the eggs that have been laid this year, and the hen who lays them.
import json { Json }
import ./calendar { Tick, day_of, strikes }
import ./egg { Egg }
import ./ground { Cell, ground_rows, material_at }
import ./mound { Mound }
import ./reading { Reading }
import ./sand { middle }

pub const coolest_accepted = 320
pub const warmest_accepted = 360
pub const visiting_hour = 12
pub const last_laying_day = 18

// The hen uses the first of these that's free. Those in the lower row lie on the leaves.
pub const hollows: List<Cell> = [
  Cell { column: middle - 1, row: 6 },
  Cell { column: middle + 1, row: 6 },
  Cell { column: middle, row: 5 },
  Cell { column: middle - 3, row: 6 },
  Cell { column: middle + 3, row: 6 },
  Cell { column: middle - 2, row: 5 },
  Cell { column: middle + 2, row: 5 },
]

// There are seven, all in the packed sand, where no digging can reach them.
claim hollows.size == 7

claim every number, hollow in hollows {
  hollow.row < ground_rows and material_at(hollow) == :sand and not hollows[..number].has(hollow)
}

pub type Verdict = laid | too_cold | too_hot | no_room

pub Verdict is Json

pub data Visit { at: Tick, reading: Reading, verdict: Verdict }

pub Visit is Json

// Whether her verdict fits her reading.
pub fn Visit.is_fair(self) -> Bool {
  match @verdict {
    :too_cold => @reading < 320
    :too_hot => @reading > 360
    :laid | :no_room => 320 <= @reading <= 360
  }
}

pub type Clutch { pub readonly eggs: List<Egg> }
  // No two growing eggs lie in the same place.
  // allow(slow-guard): A year has at most 18 eggs.
  claim every later in 0..@eggs.size {
    every earlier in 0..later {
      @eggs[earlier].stage != :growing
        or @eggs[later].stage != :growing
        or @eggs[earlier].cell != @eggs[later].cell
    }
  }

  // allow(slow-guard): A year has at most 18 eggs.
  claim every egg in @eggs { hollows.has(egg.cell) }

pub Clutch is Json

pub fn Clutch.new() -> Clutch { Clutch { eggs: [] } }

fn lies_in(egg: Egg, cell: Cell) -> Bool { egg.stage == :growing and egg.cell == cell }

pub fn is_visiting_time(now: Tick) -> Bool {
  claim result == any day in 1..=18 { now == (day - 1) * 144 + 12 * 6 }

  strikes(now, visiting_hour) and day_of(now) <= last_laying_day
}

pub fn Clutch.chick_count(self) -> Int {
  // Every egg counts toward the score, unless it's lost or still under the sand.
  claim result + @eggs.count(egg => egg.stage is :growing | :digging(_) | :lost(_)) == @eggs.size

  @eggs.count(egg => egg.stage == :away)
}

pub spec fn Clutch.has_room(self) -> Bool {
  any hollow in hollows {
    every egg in @eggs { egg.stage != :growing or egg.cell != hollow }
  }
}

pub spec fn is_new_laid(egg: Egg, now: Tick) -> Bool {
  hollows.has(egg.cell)
    and egg.laid == now
    and egg.stage == :growing
    and egg.growth == 0
    and egg.harm == 0
}

// The hen tests the chamber, and lays if she likes it.
pub fn Clutch.host_hen(edit self, now: Tick, mound: Mound) -> Visit {
  claim (result.verdict == :laid) == (320 <= mound.chamber() <= 360 and old @has_room())
  claim @eggs.size == old @eggs.size + (if result.verdict == :laid { 1 } else { 0 })
  claim every number in 0..old @eggs.size { @eggs[number] == old @eggs[number] }
  claim if result.verdict == :laid { is_new_laid(@eggs[old @eggs.size], now) }

  // The visit's record says what she found, and why she refused.
  claim result.at == now and result.reading == mound.chamber()
  claim (result.verdict == :too_cold) == (result.reading < 320)
  claim (result.verdict == :too_hot) == (result.reading > 360)

  reading = mound.chamber()
  verdict: Verdict = if reading < coolest_accepted {
    :too_cold
  } else if reading > warmest_accepted {
    :too_hot
  } else if @free_hollow() is some(cell) {
    @eggs.push(Egg(cell, now))
    :laid
  } else {
    :no_room
  }

  Visit { at: now, reading, verdict }
}

fn Clutch.free_hollow(self) -> Cell? {
  hollows.first_where(hollow => not @eggs.any(egg => lies_in(egg, hollow)))
}

pub fn Clutch.pass_tick(edit self, now: Tick, mound: Mound) {
  claim @eggs == (old @eggs).map(egg => developed(egg, now, mound))

  @eggs = @eggs.map(egg => developed(egg, now, mound))
}

fn developed(egg: Egg, now: Tick, mound: Mound) -> Egg {
  claim never panics

  egg.after_tick(now, mound.reading_at(egg.cell), mound.top(egg.cell.column).row)
}
