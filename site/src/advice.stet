// Puts his hunch into words, as the outlook and the hint in the chamber's panel.
import ./rules/calendar { Tick, clock, season_of }
import ./rules/outlook { Hunch, hunch, ticks_to_low }
import ./rules/reading { Reading, show_degrees }
import ./rules/year { Year, test_cost }
import ./words

// The page always gives the outlook, but the hint is held back once a season has been taught.
pub data Advice { outlook: Text, hint: Text? = none }

pub fn is_teaching(day: Int) -> Bool { day - season_of(day).first_day < 2 }

pub fn advise(year: Year, expected: List<Reading>?) -> Advice {
  cost = if expected is none { test_cost } else { 1 }
  if year.obstacle(cost) is some(refusal) { return Advice { outlook: words.explain(refusal) } }
  readings = expected
    else return Advice { outlook: "Only his beak can tell how warm it is down there. Press Test." }

  felt = hunch(year.now, readings)
  outlook = "Left like this, {prospect(felt, year.now, readings)}."
  chore = felt.chore() else return Advice { outlook, hint: "Let the hours pass." }
  hint: Text? = if felt.would_help(year) {
    remedy(felt)
  } else if chore.next_move(year.mound.sand) is none {
    "{words.chore_done(chore)} Let some hours pass."
  } else {
    "Let some hours pass, and then test again."
  }

  Advice { outlook, hint }
}

fn prospect(felt: Hunch, now: Tick, readings: [Reading]) -> Text {
  // He goes by the low from 15:00 until he sleeps, and it's 12 to 24 hours ahead.
  low_time = "{clock(now + ticks_to_low(readings))} tomorrow"
  match felt {
    :shade(peak) => "it peaks at {show_degrees(peak)}"
    :sun(peak) => "it peaks at only {show_degrees(peak)}"
    :vent(low) => "it’s still {show_degrees(low)} at {low_time}"
    :blanket(low) => "it sinks to {show_degrees(low)} at {low_time}"
    :content => {
      rising = readings.sorted()
      "it ranges from {show_degrees(rising[0])} to {show_degrees(rising[rising.size - 1])}"
    }
  }
}

table remedy(felt: Hunch) -> Text? {
  :shade(_)   => "Rake in sand, to keep the sun off."
  :sun(_)     => "Scrape off sand, to let the sun in."
  :vent(_)    => "Scrape off the hot sand, and let the night cool it."
  :blanket(_) => "Rake in the warmed sand before night."
  :content    => none
}

expect [1, 2, 3, 7, 8, 9, 10, 16, 17].filter(is_teaching) == [1, 2, 8, 9, 16]
expect prospect(:vent(356), 143, [333, 356]) == "it’s still 35.6° at 00:00 tomorrow"
expect prospect(:blanket(310), 143, [333, 320, 310, 310]) == "it sinks to 31.0° at 00:10 tomorrow"
