// Winter, when the player chooses how many loads of leaves go in the pit.
import browser
import icons { Icon }
import ../game
import ../game/orders
import ../picture/easel { paint }
import ../picture/winter
import ../rules/compost { Loads }
import ../rules/life { later_fall, years_in_life }
import ../words
import ./years_view { YearsView }

fn paint_winter(canvas: HTMLCanvasElement) {
  var loads_in_pit = 0.0, last_frame: F64? = none
  await paint(canvas, winter.prepare, (easel, seconds) => {
    chosen = game.life.choice else return
    loads_in_pit = winter.fill_toward(loads_in_pit, chosen, seconds - (last_frame else seconds))
    last_frame = seconds
    winter.draw(easel, game.life, loads_in_pit, seconds)
  })
}

pub view WinterView(choice: Loads) {
  <section class="board" aria-label="Winter">
    <div class="scene">
      <canvas
        role="img"
        aria-label="The mound in winter, with {choice} of {game.life.scrub()} loads of leaves in the pit"
        on.mount={await paint_winter(element)}
      ></canvas>
      <p class="when"><b>"Winter"</b></p>
      <p class="which">"After year {game.life.number()} of {years_in_life}"</p>
    </div>
    <Chooser choice={choice}/>
    <ComingYears/>
  </section>
  <aside>
    <section class="panel life">
      <h2>"His life"</h2>
      <YearsView/>
      <p class="muted">
        "More leaves give more heat, and last year’s are gone. "
        if game.life.coming.size > 1 {
          "Any that he doesn’t take will wait in the scrub, and {later_fall} more loads fall each winter."
        } else {
          "This is his last winter. Any that he doesn’t take can still be added during the year."
        }
      </p>
    </section>
  </aside>
}

view Chooser(choice: Loads) {
  live lying = game.life.scrub()
  live most = game.life.largest_choice()

  <div class="chooser">
    <div>
      <h2>"How big a heap?"</h2>
      <p class="stock">
        "{game.life.winters_fall()} loads have fallen this winter. "
        "The scrub has {@lying}, and he may take up to {@most}."
      </p>
    </div>
    <div class="heap">
      <Step label="Fewer leaves" aria-disabled={choice == 1} on.click={orders.choose(choice - 1)}>
        <Icon name={icons.minus}/>
      </Step>
      <div>
        <p class="chosen" role="status">
          <b>"{choice.with_noun("load", "loads")} for the pit"</b> ", {@lying - choice} left"
        </p>
        <input
          type="range"
          aria-label="Loads for the pit"
          autofocus
          min="1"
          max={@most}
          value={Int(choice)}
          on.input={orders.choose(value)}
        />
      </div>
      <Step
        label="More leaves"
        aria-disabled={choice == @most}
        on.click={orders.choose(choice + 1)}
      >
        <Icon name={icons.plus}/>
      </Step>
    </div>
    <button class="primary" on.click={game.begin_spring()}>"Begin spring"</button>
  </div>
}

// At its limit it's dimmed but not disabled, so that it keeps the focus.
view Step(label: Str, children: view(), ...button) {
  <button class="icon" aria-label={label} ...>children()</button>
}

view ComingYears() {
  <ol class="coming" aria-label="The years to come">
    for ahead, climate in game.life.coming key ahead {
      <li>
        <h3>"Year {game.life.number() + 1 + ahead} · {climate.kind.title}"</h3>
        <p>{words.describe_kind(climate.kind)} " " <b>{words.heap_advice(climate.kind)}</b></p>
      </li>
    }
  </ol>
}
