// The title, and the buttons beside it.
import icons { Icon }
import widgets/dialog
import ../game
import ../game/clock
import ../sound
import ./help_view { HelpView }

action ask_to_start_over() {
  skip if running

  if game.life.is_finished() { return game.start_over() }
  clock.pause()
  is_sure = await dialog.confirm(
    "Abandon this life?",
    detail: "Its eggs and its total will be lost, and he’ll begin again at year 1.",
    accept: "Abandon it",
    is_destructive: true,
  )
  if is_sure { game.start_over() }
}

pub view Masthead() {
  var shows_help = false

  fn open_help() {
    clock.pause()
    @shows_help = true
  }

  <header>
    <h1>"The Malleefowl’s Mound"</h1>
    <p>"Keep the buried eggs from 32° to 36°, with nothing but sand."</p>
    <Tool label="How to play" on.click={open_help()}><Icon name={icons.book_open}/></Tool>
    <Tool label="Sound" aria-pressed={sound.is_on} on.click={sound.toggle()}>
      <Icon name={if sound.is_on { icons.volume_2 } else { icons.volume_x }}/>
    </Tool>
    <Tool label="New life" on.click={ask_to_start_over()}><Icon name={icons.rotate_ccw}/></Tool>
  </header>
  if @shows_help { <HelpView on.close={@shows_help = false}/> }
  <dialog.ConfirmDialog/>
}

view Tool(label: Str, children: view(), ...button) {
  <button class="ghost" aria-label={label} ...>
    children()
    <span class="wide-only">{label}</span>
  </button>
}
