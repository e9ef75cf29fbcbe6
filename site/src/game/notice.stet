// The line of news on the picture. Each item replaces the last, and goes after a few seconds.
import ../game

pub var text = ""

pub action announce(news: Text) {
  restart if running

  @text = news
  await sleep(4s)
  @text = ""
}

task begin_afresh {
  restart on game.take_ups

  @text = ""
  if game.take_ups == 0 and game.was_save_refused {
    announce("The saved year couldn’t be read, so a new one has begun.")
  }
}
