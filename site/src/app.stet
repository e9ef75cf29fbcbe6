import ./game
import ./rules/calendar { clock, season_of }
import ./views/mound_view { MoundView }

view Page() {
  <main>
    <h1>"The Malleefowl’s Mound"</h1>
    <p class="when">
      "{season_of(game.year.day()).title} · Day {game.year.day()} · {clock(game.year.now)}"
    </p>
    <MoundView/>
    <button on.click={game.toggle_clock()}>
      if game.is_running { "Pause" } else { "Play" }
    </button>
    <button aria-pressed={game.is_fast} on.click={game.toggle_speed()}>"Fast"</button>
  </main>
}
