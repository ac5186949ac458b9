import ./papers { Coefficient }
import ./samples { paper }

fn correlated(id: Str, other: Str, coefficient: Coefficient) -> Paper {
  var result = paper(id)
  result.correlations[other] = coefficient
  result
}

test "ids are distinct" {
  expect validate([paper("a"), paper("b"), paper("a")]) fails :duplicate_id("a")
}

test "a paper only refers to other papers that were submitted" {
  expect validate([Paper { ..paper("a"), replaces: ["b"] }]) fails :unknown_id("a", "b")
  expect validate([correlated("a", "b", 0.5)]) fails :unknown_id("a", "b")
  expect validate([correlated("a", "a", 0.5)]) fails :correlated_with_itself("a")
  expect validate([Paper { ..paper("a"), replaces: ["a"] }]) fails :replacement_cycle(["a"])
}

test "both papers may give their correlation, if they agree" {
  validate([correlated("a", "b", 0.5), correlated("b", "a", 0.5)])
  expect validate([
    correlated("a", "b", 0.5),
    correlated("b", "a", 0.4),
  ]) fails :conflicting_correlations("a", "b")
}

test "a data set has one spelling" {
  first = Paper { ..paper("a"), data_sets: ["Run 2"] }
  validate([first, Paper { ..paper("b"), data_sets: ["Run 2", "Run 2b"] }])
  other = each("run 2", "Run 2 ", "Run2", "RUN-2", "run_2", "Run\u{A0}2", "Run\u{2013}2")
  expect validate([first, Paper { ..paper("b"), data_sets: [other] }]) fails :two_spellings(
    "Run 2",
    _,
  )
}

test "a minus sign or an invisible character doesn't hide a shared data set" {
  between = each("\u{2212}", "\u{FF0D}", "\u{2009}", "\u{AD}", " \u{200B}", " \u{FEFF}")
  first = Paper { ..paper("a"), data_sets: ["Run 2"] }
  pasted = Paper { ..paper("b"), data_sets: ["Run{between}2"] }
  expect validate([first, pasted]) fails :two_spellings("Run 2", _)
}

test "nor does a control character, a raised minus sign or a ligature" {
  (typed, pasted) =
    each(("Run 2", "Run\u{2} 2"), ("e-p 1998", "e\u{207B}p 1998"), ("fill 7", "\u{FB01}ll 7"))
  first = Paper { ..paper("a"), data_sets: [typed] }
  expect validate([first, Paper { ..paper("b"), data_sets: [pasted] }]) fails :two_spellings(_, _)
}
