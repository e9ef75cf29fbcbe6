// Winter, when the player chooses how many loads of leaves go in the pit.
import icons { Icon }
import ../game
import ../rules/compost { Loads }

pub view WinterView(choice: Loads) {
  <section class="board" aria-label="Winter">
    <Chooser choice={choice}/>
  </section>
}

view Chooser(choice: Loads) {
  live lying = game.life.scrub()
  live most = game.life.largest_choice()

  <div class="chooser">
    <div>
      <h2>"How big a heap?"</h2>
      <p class="stock">
        "{game.life.winters_fall()} loads have fallen this winter. "
        "The scrub has {@lying}, and he may take up to {@most}."
      </p>
    </div>
    <div class="heap">
      <Step label="Fewer leaves" aria-disabled={choice == 1} on.click={game.choose(choice - 1)}>
        <Icon name={icons.minus}/>
      </Step>
      <div>
        <p class="chosen" role="status">
          <b>"{choice.with_noun("load", "loads")} for the pit"</b> ", {@lying - choice} left"
        </p>
        <input
          type="range"
          aria-label="Loads for the pit"
          autofocus
          min="1"
          max={@most}
          value={Int(choice)}
          on.input={game.choose(value)}
        />
      </div>
      <Step label="More leaves" aria-disabled={choice == @most} on.click={game.choose(choice + 1)}>
        <Icon name={icons.plus}/>
      </Step>
    </div>
    <button class="primary" on.click={game.begin_spring()}>"Begin spring"</button>
  </div>
}

// At its limit it's dimmed but not disabled, so that it keeps the focus.
view Step(label: Str, children: view(), ...button) {
  <button class="icon" aria-label={label} ...>children()</button>
}
