// The page's stock sentences: refusals, news of the eggs, and what it says of a season or a year.
// Those about the forecast are put together in advice.stet.
import ./rules/calendar { Season }
import ./rules/chores { Chore }
import ./rules/clutch { Verdict }
import ./rules/egg { Egg }
import ./rules/weather { Kind }
import ./rules/year { Refusal }

const chick_names = [
  "Wattle", "Pip", "Mulga", "Dusty", "Ochre", "Yorrell", "Belah", "Sunny", "Ember", "Scuff", "Twig",
  "Pebble", "Gum", "Sandy", "Opal", "Rusty", "Myall", "Tuck",
]

pub table explain(refusal: Refusal) -> Str {
  :year_over   => "The nesting year is over."
  :asleep      => "He’s asleep until dawn."
  :worn_out    => "He’s too tired. His effort comes back at dawn."
  :no_sand     => "There’s no sand there that he can move that way."
  :just_tested => "He has only just tested it."
  :pit_full    => "The pit is full."
  :no_leaves   => "There are no leaves in the scrub."
}

pub table chore_done(chore: Chore) -> Str {
  :scrape => "He can’t scrape any more off."
  :rake   => "He can’t rake it any higher."
}

pub table hens_remark(verdict: Verdict) -> Str {
  :laid     => "just right"
  :too_cold => "too cold"
  :too_hot  => "too hot"
  :no_room  => "no room"
}

pub fn chick_name(egg: Egg) -> Text { chick_names[(egg.day() - 1) % chick_names.size] }

pub fn describe_egg(egg: Egg) -> Text {
  match egg.stage {
    :growing =>
      "Egg {egg.day()} is {egg.percent_grown()}% grown, with {egg.percent_health()}% of its health."
    :digging(_) => "Egg {egg.day()} has hatched, and the chick is digging its way up."
    :away => "{chick_name(egg)} is out, and off into the scrub."
    :lost(:overheated) => "Egg {egg.day()} was too hot for too long."
    :lost(:chilled) => "Egg {egg.day()} was too cold for too long."
  }
}

pub table judge_year(chicks: Int, is_last: Bool) -> Str {
  0       | true  => "The mound stayed silent."
  0       | false => "The mound stayed silent. He’ll rake up new leaves in winter, and try again."
  1..=7   | _     => "A hard year. Test at dawn and at four, and keep the dashed line in the green."
  8..=13  | _     => "A fair year. They’ll never meet their father, and can fly within a day."
  14..=17 | _     => "A fine year. The scrub is rustling with them."
  _       | _     => "Every egg that she could lay. There’s no better mound in the mallee."
}

pub table season_lesson(season: Season, kind: Kind) -> Str {
  :spring | :dry => "The heat comes from below, and deep sand holds it in. No rain will come this year."
  :spring | _    => "The heat comes from below. Deep sand holds it in, and thin sand lets rain stoke the leaves."
  :summer | _    => "The heat comes from above. Pile on cool sand at dawn, and throw it off once it’s baked."
  :autumn | _    => "The leaves are spent. Spread sand in the morning sun, and rake it in while it’s warm."
}

pub table describe_kind(kind: Kind) -> Str {
  :usual => "The weather is as usual."
  :warm  => "The air is always 4° warmer."
  :cold  => "The air is always 3° colder."
  :wet   => "Every cloudy day is rainy, which stokes the leaves."
  :dry   => "Every rainy day is clear, and the leaves begin 50% damp, not 90%."
}

// These go by what the hints raise with each heap, which outlook.tests measures.
pub table heap_advice(kind: Kind) -> Str {
  :warm          => "It wants a small heap, of about 2 loads."
  :cold          => "It wants a big heap, of about 5 loads."
  :usual or :wet => "It wants a middling heap, of 3 or 4 loads."
  :dry           => "It wants a big heap, but gains only a little by it."
}
