// How the year went, once it's over.
import browser
import icons { Icon }
import widgets/dialog
import ../game
import ../game/acting
import ../game/orders
import ../rules/calendar { Season, at }
import ../rules/clutch { last_laying_day }
import ../rules/year { first_tick }
import ../words
import ./chart { Chart, Mark }
import ./plot { Curve }
import ./years_view { YearsView }

const seasons =
  Season.all.map(season => Mark { tick: at(season.first_day + 3, 12), label: season.title })

// If it's too tall for the screen, the focus on its last button has scrolled the heading away.
fn open_at_top(summary: HTMLDialogElement) {
  await next_draw()
  if summary.scroll_top == 0.0 { return }
  Window.focus("summary-heading")
  summary.scroll_top = 0.0
}

pub view SummaryView() {
  var is_dismissed = false
  live chicks = game.year.clutch.chick_count()

  if @is_dismissed { <p class="onward"><Onward/></p> }

  // The last chick gets to run off first.
  if not @is_dismissed and acting.animation.runners.is_empty() {
    <dialog.Dialog
      class="summary"
      aria-label="The year’s end"
      on.mount={await open_at_top(element)}
      on.close={@is_dismissed = true}
    >
      <hgroup>
        // A key that was meant for the clock mustn't begin a new life before the total is seen.
        <h2 id="summary-heading" tabindex="-1" autofocus={game.life.is_finished()}>
          "{@chicks.with_noun("chick", "chicks")} dug free"
        </h2>
        <p>{words.judge_year(@chicks, game.life.is_finished())}</p>
      </hgroup>
      <ul class="names">
        for egg in game.year.clutch.eggs key egg.laid {
          if egg.stage == :away {
            <li><Icon name={icons.bird}/>{words.chick_name(egg)}</li>
          }
        }
      </ul>
      <Chart
        label="The chamber’s temperature through the year"
        from={first_tick}
        to={game.year.now}
        marks={seasons}
        curves={[Curve { role: :past, start: first_tick, readings: game.year.readings }]}
      />
      <Tally/>
      if game.life.is_finished() {
        <section class="life">
          <hgroup>
            <h3>"His five years"</h3>
            <p class="best-life">"Best life " <b>"{game.bests.life}"</b></p>
          </hgroup>
          <YearsView/>
        </section>
      }
      <footer>
        <button on.click={@is_dismissed = true}>"Look at the mound"</button>
        <Onward autofocus={not game.life.is_finished()}/>
      </footer>
    </dialog.Dialog>
  }
}

view Onward(...button) {
  live is_last = game.life.is_finished()

  <button
    class="primary"
    on.click={if @is_last { game.start_over() } else { orders.begin_winter() }}
    ...
  >
    if @is_last { "Begin a new life" } else { "On to winter" }
  </button>
}

view Tally() {
  eggs = game.year.clutch.eggs

  <dl class="tally">
    <div><dt>"Laid"</dt><dd>"{eggs.size} of {last_laying_day}"</dd></div>
    <div><dt>"Cooked"</dt><dd>"{eggs.count(egg => egg.stage == :lost(:overheated))}"</dd></div>
    <div><dt>"Chilled"</dt><dd>"{eggs.count(egg => egg.stage == :lost(:chilled))}"</dd></div>
    <div><dt>"Best year"</dt><dd>"{game.bests.year}"</dd></div>
  </dl>
}
