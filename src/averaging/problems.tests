fn message(problem: Problem) -> Text { "{problem}" }

test message {
  :duplicate_id("a")                  => "two measurements have the id 'a'"
  :unknown_id("a", "b")               => "'a' refers to 'b', which wasn't submitted"
  :unknown_pin("a")                   => "the policy pins 'a', which wasn't submitted"
  :correlated_with_itself("a")        => "'a' gives a correlation with itself"
  :conflicting_correlations("a", "b") => "'a' and 'b' give different correlations with each other"
  :replacement_cycle(["a", "b"])      => "replacements form a circle through 'a', 'b'"
  :two_spellings("x", "X")            => "the data sets 'x' and 'X' look like two spellings of one name"
  :overflow                           => "the numbers are too large, too small or too far apart to average"
}

expect message(:impossible_correlations("a"))
  == "the correlations of 'a' with other included results are contradictory or total"

expect message(:two_source_spellings("beam energy", "Beam-Energy"))
  == "the sources 'beam energy' and 'Beam-Energy' look like two spellings of one name"
