import widgets/tooltips
import ./game
import ./views/season_view { SeasonView }
import ./views/chamber_view { ChamberView }
import ./views/outlook_view { OutlookView }
import ./views/clutch_view { ClutchView }
import ./rules/calendar { clock, season_of }
import ./views/controls { Controls }
import ./views/mound_view { MoundView }

view Page() {
  <main class="dark">
    <header>
      <h1>"The Malleefowl’s Mound"</h1>
    </header>
    <section class="board" aria-label="The mound">
      <div class="scene">
        <MoundView/>
        <p class="when">
          <b>{season_of(game.year.day()).title}</b>
          " · Day {game.year.day()} · {clock(game.year.now)}"
        </p>
        <p class="notice" role="status">{game.notice}</p>
      </div>
      <Controls/>
      <OutlookView/>
    </section>
    <aside>
      <ChamberView/>
      <SeasonView/>
      <ClutchView/>
    </aside>
    <tooltips.Tooltips/>
  </main>
}
