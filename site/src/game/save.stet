// The save, which is all that outlasts a reload: his life, and the two bests.
import json { Json }
import storage
import ../rules/bests { Bests }
import ../rules/ground { Cell }
import ../rules/life { Life }
import ../rules/year { Year }

const save_key = "mound"

data Saved {
  life: Life? = none,
  // Only a save from before there were lives has this.
  year: Year? = none,
  // The most chicks that a finished year has had, and a finished life.
  best: Int = 0,
  best_life: Int = 0,
  // Other tabs hear of a save only if its text differs, so each one has a new number.
  serial: u32 = 0,
}

Saved is Json

// What can still be read of a save whose life is refused.
data Salvage { best: Int = 0, best_life: Int = 0 }

Salvage is Json

fn read_saved(text: Str) -> Saved? {
  // A reading can say how warm each cell of a loaded mound is.
  claim if result is some(loaded) and loaded.life is some(resumed) {
    every cell: Cell { -50.0 <= resumed.year.mound.heat.at(cell) <= 150.0 }
  }

  var found = try json.try_decode<Saved>(text)
  if found.year.take() is some(first) { found.life = try Life.from_first_year(first) }
  if found.life is some(resumed) and not resumed.year.mound.heat.is_on_scale() { return none }
  found
}

// There's one save in a browser. `on.other_tab` is given the life that another tab has just saved.
pub helper browser_save(on.other_tab: Life) {
  live slot =
    storage.slot(save_key, Saved {}, from_text: read_saved, on.outside_change: hear_other_tab())

  // This is none in a fresh browser, and if the save is refused.
  pub live life = @slot.value.life
  pub live is_refused = @slot.is_unreadable
  pub live bests = Bests { year: @slot.value.best, life: @slot.value.best_life }

  pub fn write(played: Life) {
    best = earlier_bests().counting(played)
    @slot.set(Saved {
      life: played,
      best: best.year,
      best_life: best.life,
      serial: @slot.value.serial +% 1,
    })
  }

  fn earlier_bests() -> Bests {
    if not @is_refused { return @bests }
    kept = json.try_decode<Salvage>(Storage.get(:local, save_key) else "") else return Bests {}
    Bests { year: kept.best, life: kept.best_life }
  }

  fn hear_other_tab() {
    if @life is some(theirs) { on.other_tab(theirs) }
  }
}
