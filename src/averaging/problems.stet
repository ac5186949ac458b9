// Why a submission is refused as a whole.

pub type Problem =
  | duplicate_id(id: Text)
  | unknown_id(named_by: Text, id: Text)
  | unknown_pin(id: Text)
  | correlated_with_itself(id: Text)
  | conflicting_correlations(a: Text, b: Text)
  | replacement_cycle(ids: List<Text>)
  | two_spellings(a: Text, b: Text)  // of a data set
  | two_source_spellings(a: Text, b: Text)
  | impossible_correlations(id: Text)
  | overflow
  | too_precise(id: Text)

Problem is Shown {
  fn text(self) -> Text {
    match self {
      :duplicate_id(id) => "two measurements have the id '{id}'"
      :unknown_id(named_by, id) => "'{named_by}' refers to '{id}', which wasn't submitted"
      :unknown_pin(id) => "the policy pins '{id}', which wasn't submitted"
      :correlated_with_itself(id) => "'{id}' gives a correlation with itself"
      :conflicting_correlations(a, b) =>
        "'{a}' and '{b}' give different correlations with each other"
      :replacement_cycle(ids) => "replacements form a circle through '{ids.join("', '")}'"
      :two_spellings(a, b) => "the data sets '{a}' and '{b}' look like two spellings of one name"
      :two_source_spellings(a, b) =>
        "the sources '{a}' and '{b}' look like two spellings of one name"
      :impossible_correlations(id) =>
        "the correlations of '{id}' with other included results are contradictory or total"
      :overflow => "the numbers are too large, too small or too far apart to average"
      :too_precise(id) =>
        "'{id}' is too precise for its value, so subtract a common offset from the values"
    }
  }
}
