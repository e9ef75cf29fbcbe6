// What the player can have him do. Each order is carried out and saved, or else he says why not.
import ../game
import ../rules/chores { Chore }
import ../rules/digging { Bout }
import ../rules/sand { Move }
import ../rules/year { Refusal }
import ../words
import ./acting
import ./before_work
import ./notice

pub fn test_with_beak() {
  game.change(life => life.test_with_beak()) catch refusal { return refuse(refusal) }
  acting.probe()
  game.save()
}

pub fn add_leaves() {
  game.change(life => life.add_leaves()) catch refusal { return refuse(refusal) }
  acting.fetch_load()
  before_work.note_work()
  game.save()
}

pub fn do_chore(chore: Chore) { dig(:chore(chore), words.chore_done(chore)) }

pub fn kick(aimed: Move) { dig(:kick(aimed), words.explain(:no_sand)) }

// `excuse` is what to say if there isn't even one cell to move.
fn dig(bout: Bout, excuse: Str) {
  if game.life.year.obstacle(1) is some(refusal) { return refuse(refusal) }
  cells = game.change(life => life.dig(bout))
  if cells.is_empty() { return notice.announce(excuse) }
  acting.kick(cells)
  before_work.note_work()
  game.save()
}

fn refuse(refusal: Refusal) { notice.announce(words.explain(refusal)) }

pub fn begin_winter() {
  game.change(life => life.begin_winter())
  game.save()
}

pub fn choose(loads: Int) {
  game.change(life => life.choose(loads))
  game.save()
}
