// What the page says about the things that happen.
import ./rules/chores { Chore }
import ./rules/clutch { Verdict }
import ./rules/egg { Egg }
import ./rules/year { Refusal }

const chick_names = [
  "Wattle", "Pip", "Mulga", "Dusty", "Ochre", "Yorrell", "Belah", "Sunny", "Ember", "Scuff", "Twig",
  "Pebble", "Gum", "Sandy", "Opal", "Rusty", "Myall", "Tuck",
]

pub table explain(refusal: Refusal) -> Str {
  :year_over   => "The nesting year is over."
  :asleep      => "He’s asleep until dawn."
  :worn_out    => "He’s too tired. His effort comes back at dawn."
  :no_sand     => "There’s no sand there that he can move that way."
  :just_tested => "He has only just tested it."
  :pit_full    => "The pit is full."
  :no_leaves   => "There are no leaves in the scrub."
}

pub table chore_done(chore: Chore) -> Str {
  :scrape => "He can’t scrape any more off."
  :rake   => "He can’t rake it any higher."
}

pub table hens_remark(verdict: Verdict) -> Str {
  :laid     => "just right"
  :too_cold => "too cold"
  :too_hot  => "too hot"
  :no_room  => "no room"
}

pub fn chick_name(egg: Egg) -> Text { chick_names[(egg.day() - 1) % chick_names.size] }

pub fn describe_egg(egg: Egg) -> Text {
  match egg.stage {
    :growing =>
      "Egg {egg.day()} is {egg.percent_grown()}% grown, with {egg.percent_health()}% of its health."
    :digging(_) => "Egg {egg.day()} has hatched, and the chick is digging its way up."
    :away => "{chick_name(egg)} is out, and off into the scrub."
    :lost(:overheated) => "Egg {egg.day()} was too hot for too long."
    :lost(:chilled) => "Egg {egg.day()} was too cold for too long."
  }
}

pub table judge_year(chicks: Int, is_last: Bool) -> Str {
  0       | true  => "The mound stayed silent."
  0       | false => "The mound stayed silent. He’ll rake up new leaves in winter, and try again."
  1..=7   | _     => "A hard year. Test at dawn and at four, and keep the dashed line in the green."
  8..=13  | _     => "A fair year. They’ll never meet their father, and can fly within a day."
  14..=17 | _     => "A fine year. The scrub is rustling with them."
  _       | _     => "Every egg that she could lay. There’s no better mound in the mallee."
}
