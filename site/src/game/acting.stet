// The picture's animation, in which he and the chicks act out what the rules have already done.
import ../game
import ../picture/animation { Animation, Clod }
import ../rules/digging { Dug }
import ../sound

pub var animation = Animation(game.life.year)

task begin_afresh {
  restart on game.take_ups

  @animation = Animation(game.life.year)
}

pub fn probe() { @animation.errands.push(:probe) }

pub fn fetch_load() { @animation.fetch_load() }

pub fn kick(cells: [Dug]) {
  @animation.add_kicks(cells.map(cell => Clod { move: cell.move, degrees: cell.degrees }))
}

pub fn release_chick(column: Int) { @animation.release_chick(column) }

pub fn advance(seconds: F64) {
  @animation.advance(seconds, game.life.year)
  if @animation.clods.any(clod => clod.age == 0.0) { sound.play(:scuff) }
}
