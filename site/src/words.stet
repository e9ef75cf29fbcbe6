// What the page says about the things that happen.
import ./rules/chores { Chore }
import ./rules/year { Refusal }

pub table explain(refusal: Refusal) -> Str {
  :year_over   => "The nesting year is over."
  :asleep      => "He’s asleep until dawn."
  :worn_out    => "He’s too tired for that. His effort comes back at dawn."
  :no_sand     => "There’s no sand there that he can move that way."
  :just_tested => "He has only just tested it."
}

pub table chore_done(chore: Chore) -> Str {
  :scrape => "He can’t scrape any more off."
  :rake   => "He can’t rake it any higher."
}
