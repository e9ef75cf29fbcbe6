import icons { Icon }
import widgets/dialog
import widgets/tooltips
import ./game
import ./views/summary_view { SummaryView }
import ./views/season_view { SeasonView }
import ./views/chamber_view { ChamberView }
import ./views/outlook_view { OutlookView }
import ./views/clutch_view { ClutchView }
import ./rules/calendar { clock, season_of }
import ./views/controls { Controls }
import ./views/mound_view { MoundView }

action ask_to_start_over() {
  skip if running

  game.pause()
  is_sure = game.year.is_over()
    or await dialog.confirm(
      "Abandon this mound?",
      detail: "Its eggs will be lost, and a new spring will begin.",
      accept: "Abandon it",
      is_destructive: true,
    )
  if is_sure { game.start_over() }
}

view Page() {
  <main class="dark">
    <header>
      <h1>"The Malleefowl’s Mound"</h1>
      <button class="ghost" aria-label="New year" on.click={ask_to_start_over()}>
        <Icon name={icons.rotate_ccw}/>
        <span class="wide-only">"New year"</span>
      </button>
    </header>
    <section class="board" aria-label="The mound">
      <div class="scene">
        <MoundView/>
        <p class="when">
          <b>{season_of(game.year.day()).title}</b>
          " · Day {game.year.day()} · {clock(game.year.now)}"
        </p>
        <p class="notice" role="status">{game.notice}</p>
      </div>
      <Controls/>
      <OutlookView/>
    </section>
    <aside>
      <ChamberView/>
      <SeasonView/>
      <ClutchView/>
    </aside>
    if game.year.is_over() { <SummaryView/> }
    <tooltips.Tooltips/>
    <dialog.ConfirmDialog/>
  </main>
}
