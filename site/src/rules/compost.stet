// The rotting leaves, which give heat for as long as they're damp and there's something left to
// rot.
import json { Json }
import ./calendar { ticks_per_day }

const drying_per_day = 0.12
const rotting_per_day = 0.1
const soaking_per_tick = 0.022

// Each cell of sand lets this share of the rain through.
const seepage = 0.72

pub type Share = F64 where 0.0 <= it <= 1.0

pub data Compost { fuel: Share = 1.0, dampness: Share = 0.9 }

pub Compost is Json

pub fn Compost.vigor(self) -> F64 { @fuel * @dampness }

// `cover` is the depth of the sand over the leaves.
pub fn Compost.after_tick(self, is_raining: Bool, cover: Int) -> Compost {
  days = 1.0 / F64(ticks_per_day)
  wetting = if is_raining { soaking_per_tick * seepage.powi(cover) } else { -drying_per_day * days }
  Compost {
    fuel: (@fuel - @vigor() * rotting_per_day * days).clamp(0.0, 1.0),
    dampness: (@dampness + wetting).clamp(0.0, 1.0),
  }
}

test "thin cover lets in more rain" {
  dry = Compost { dampness: 0.2 }
  expect dry.after_tick(true, 1).dampness > dry.after_tick(true, 7).dampness > 0.2
  expect dry.after_tick(false, 1).dampness < 0.2
}

test "dry leaves neither rot nor warm" {
  dry = Compost { fuel: 0.5, dampness: 0.0 }
  expect dry.vigor() == 0.0 and dry.after_tick(false, 3) == dry
}
