import widgets/shortcuts
import widgets/tooltips
import ./commands
import ./game
import ./game/notice
import ./rules/calendar { clock, season_of }
import ./rules/life { years_in_life }
import ./views/chamber_view { ChamberView }
import ./views/clutch_view { ClutchView }
import ./views/controls { Controls }
import ./views/double_press { drop_second_presses }
import ./views/masthead { Masthead }
import ./views/mound_view { MoundView }
import ./views/outlook_view { OutlookView }
import ./views/season_view { SeasonView }
import ./views/summary_view { SummaryView }
import ./views/winter_view { WinterView }

var keys = shortcuts.Listener()

// A key that's held down would spend a day's effort in a second, so repeats are ignored.
fn press_key(event: KeyEvent) {
  if game.life.is_winter() { return }
  order = @keys.press(event, commands.all) else return
  if not event.repeat { commands.carry_out(order) }
}

view Page() {
  <main class="dark" on.mount={drop_second_presses()} on.keydown={press_key(event)}>
    <Masthead/>
    if game.life.choice is some(choice) { <WinterView choice={choice}/> } else { <YearView/> }
    <tooltips.Tooltips/>
  </main>
}

view YearView() {
  <section class="board" aria-label="The mound">
    <div class="scene">
      <MoundView/>
      <p class="when">
        <b>{season_of(game.year.day()).title}</b>
        " · Day {game.year.day()} · {clock(game.year.now)}"
      </p>
      <p class="which">
        "Year {game.life.number()} of {years_in_life} · " <b>{game.year.climate.kind.title}</b>
      </p>
      <p class="notice" role="status">{notice.text}</p>
    </div>
    if game.year.is_over() { <SummaryView key={game.life.number()}/> }
    <Controls/>
    <OutlookView/>
  </section>
  <aside>
    <ChamberView/>
    <SeasonView/>
    <ClutchView/>
  </aside>
}
