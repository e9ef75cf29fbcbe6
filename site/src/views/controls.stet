// The buttons under the picture.
import icons { Icon }
import ../game
import ../game/clock
import ../game/orders
import ../rules/chores { cells_per_chore }
import ../rules/year { Refusal, daily_effort, load_cost, test_cost }

pub view Controls() {
  <div class="controls">
    <div class="group" role="group" aria-label="Time">
      <button class="primary play" disabled={game.year.is_over()} on.click={clock.toggle()}>
        if clock.is_running {
          <Icon name={icons.pause}/>"Pause"
        } else {
          <Icon name={icons.play}/>"Play"
        }
      </button>
      <button
        class="icon"
        aria-label="Fast"
        aria-pressed={clock.is_fast}
        on.click={clock.toggle_speed()}
      >
        <Icon name={icons.fast_forward}/>
      </button>
    </div>
    <div class="group jobs" role="group" aria-label="Work">
      <Job
        label="Scrape off"
        cost={cells_per_chore}
        obstacle={game.year.obstacle(1)}
        data-tip="Uncover the eggs, and spread the sand out"
        data-tip-keys="S"
        on.click={orders.do_chore(:scrape)}
      >
        <Icon name={icons.chevrons_left_right}/>
      </Job>
      <Job
        label="Rake in"
        cost={cells_per_chore}
        obstacle={game.year.obstacle(1)}
        data-tip="Heap the spread sand over the eggs"
        data-tip-keys="R"
        on.click={orders.do_chore(:rake)}
      >
        <Icon name={icons.chevrons_right_left}/>
      </Job>
      <Job
        label="Add leaves"
        cost={load_cost}
        obstacle={game.life.obstacle_to_leaves()}
        data-tip="Fetch one more load from the scrub"
        data-tip-keys="L"
        on.click={orders.add_leaves()}
      >
        <Icon name={icons.leaf}/>
      </Job>
      <Job
        label="Test"
        class.beckoning={game.year.last_test is none and not game.year.is_over()}
        cost={test_cost}
        obstacle={game.year.obstacle(test_cost)}
        data-tip="See the heat for six hours"
        data-tip-keys="T"
        on.click={orders.test_with_beak()}
      >
        <Icon name={icons.thermometer}/>
      </Job>
    </div>
    <label class="effort">
      <span>"Effort " <b>"{game.year.effort}"</b></span>
      <progress max={daily_effort} value={game.year.effort}></progress>
    </label>
  </div>
}

// A job that he can't do is dimmed but not disabled, so that it keeps the focus through the night
// and can say what's wrong.
view Job(label: Str, cost: Int, obstacle: Refusal?, children: view(), ...button) {
  <button aria-label={label} data-tip-side="top" class.unable={obstacle is not none} ...>
    children()
    <span>{label}</span>
    <small>"−{cost}"</small>
  </button>
}
