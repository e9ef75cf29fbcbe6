// The rotting leaves, which give heat for as long as they're damp and there's something left to
// rot.
import json { Json }
import ./calendar { ticks_per_day }
import ./weather { Kind }

pub const usual_loads = 4
pub const most_loads = 6

const drying_per_day = 0.12
const rotting_per_day = 0.1
const soaking_per_tick = 0.022

// Each cell of sand lets this share of the rain through.
const seepage = 0.72

pub type Share = F64 where 0.0 <= it <= 1.0

// The size of a heap of leaves.
pub type Loads = Int where 1 <= it <= most_loads

pub data Compost { fuel: Share = 1.0, dampness: Share = 0.9, loads: Loads = usual_loads }

pub Compost is Json

pub fn Compost.new(kind: Kind, loads: Loads) -> Compost {
  if kind == :dry { Compost { loads, dampness: 0.5 } } else { Compost { loads } }
}

// How fast the leaves are rotting, which is the same in a heap of any size.
fn Compost.pace(self) -> F64 { @fuel * @dampness }

// Their heat, where 1 is the most that the usual heap can give.
pub fn Compost.vigor(self) -> F64 { @pace() * F64(@loads) / F64(usual_loads) }

// `cover` is the depth of the sand over the leaves.
pub fn Compost.after_tick(self, is_raining: Bool, cover: Int) -> Compost {
  days = 1.0 / F64(ticks_per_day)
  wetting = if is_raining { soaking_per_tick * seepage.powi(cover) } else { -drying_per_day * days }
  Compost {
    ..self,
    fuel: (@fuel - @pace() * rotting_per_day * days).clamp(0.0, 1.0),
    dampness: (@dampness + wetting).clamp(0.0, 1.0),
  }
}

test "thin cover lets in more rain" {
  dry = Compost { dampness: 0.2 }
  expect dry.after_tick(true, 1).dampness > dry.after_tick(true, 7).dampness > 0.2
  expect dry.after_tick(false, 1).dampness < 0.2
}

test "dry leaves neither rot nor warm" {
  dry = Compost { fuel: 0.5, dampness: 0.0 }
  expect dry.vigor() == 0.0 and dry.after_tick(false, 3) == dry
}

test "any heap dries and rots at the usual pace, and heats in proportion" (
  loads: Loads,
  rains: List<Bool>,
) {
  var usual = Compost {}, heap = Compost(:usual, loads)
  for is_raining in rains {
    usual = usual.after_tick(is_raining, 3)
    heap = heap.after_tick(is_raining, 3)
    expect heap == Compost { ..usual, loads }
    expect (4.0 * heap.vigor()).is_near(F64(loads) * usual.vigor(), 1e-12)
  }
}
