import ./papers { Coefficient }
import ./samples { carrying, paper }

fn correlated(id: Str, other: Str, coefficient: Coefficient) -> Paper {
  var result = paper(id)
  result.correlations[other] = coefficient
  result
}

test "ids are distinct" {
  expect validate([paper("a"), paper("b"), paper("a")]) fails :duplicate_id("a")
}

test "a paper only refers to other papers that were submitted" {
  expect validate([Paper { ..paper("a"), replaces: ["b"] }]) fails :unknown_id("a", "b")
  expect validate([correlated("a", "b", 0.5)]) fails :unknown_id("a", "b")
  expect validate([correlated("a", "a", 0.5)]) fails :correlated_with_itself("a")
  expect validate([Paper { ..paper("a"), replaces: ["a"] }]) fails :replacement_cycle(["a"])
}

test "both papers may give their correlation, if they agree" {
  validate([correlated("a", "b", 0.5), correlated("b", "a", 0.5)])
  expect validate([
    correlated("a", "b", 0.5),
    correlated("b", "a", 0.4),
  ]) fails :conflicting_correlations("a", "b")
}

test "a data set has one spelling" {
  first = Paper { ..paper("a"), data_sets: ["Run 2"] }
  validate([first, Paper { ..paper("b"), data_sets: ["Run 2", "Run 2b"] }])
  other = each("run 2", "Run 2 ", "Run2", "RUN-2", "run_2", "Run\u{A0}2", "Run\u{2013}2")
  expect validate([first, Paper { ..paper("b"), data_sets: [other] }]) fails :two_spellings(
    "Run 2",
    _,
  )
}

test "a minus sign or an invisible character doesn't hide a shared data set" {
  between = each("\u{2212}", "\u{FF0D}", "\u{2009}", "\u{AD}", " \u{200B}", " \u{FEFF}")
  first = Paper { ..paper("a"), data_sets: ["Run 2"] }
  pasted = Paper { ..paper("b"), data_sets: ["Run{between}2"] }
  expect validate([first, pasted]) fails :two_spellings("Run 2", _)
}

test "nor does a control character, a raised minus sign or a ligature" {
  (typed, pasted) =
    each(("Run 2", "Run\u{2} 2"), ("e-p 1998", "e\u{207B}p 1998"), ("fill 7", "\u{FB01}ll 7"))
  expect_two_spellings(typed, pasted)
}

fn expect_two_spellings(typed: Str, pasted: Str) {
  first = Paper { ..paper("a"), data_sets: [typed] }
  expect validate([first, Paper { ..paper("b"), data_sets: [pasted] }]) fails :two_spellings(_, _)
}

fn chars_with(property: Str) -> List<Char> {
  ranges = unicode.property_ranges(property) else panic("Unicode has this property")
  var chars = List<Char>()
  for range in ranges.chunks(2) {
    for code in range[0]..=range[1] {
      chars.push(Char.of(u32(code)) else panic("it's a character"))
    }
  }

  chars
}

test "no space, dash, underscore or invisible character in Unicode hides an overlap, anywhere" {
  property = each("White_Space", "Dash", "Pc", "Default_Ignorable_Code_Point", "Cc", "Cf")
  (before, after) = each(("", "Run2"), ("Run", "2"), ("Run2", ""), ("Fre", "\u{301}jus"))
  for char in chars_with(property) {
    expect_two_spellings("{before}{after}", "{before}{char}{after}")
  }
}

test "no other case or typographic form of a character hides an overlap" {
  for char in chars_with("Changes_When_NFKC_Casefolded") {
    pasted = "run {char}"
    typed = unicode.lower(unicode.nfkc(pasted))
    if typed != pasted { expect_two_spellings(typed, pasted) }
  }
}

test "names that differ by a letter, an accent, a digit or another sign are different data sets" {
  names: List<Name> = [
    "e+p",
    "e\u{207B}p",
    "e±p",
    "Frejus",
    "Fréjus",
    "2.76 TeV",
    "27.6 TeV",
    "ψ(2S)",
    "Υ(2S)",
  ]
  validate([Paper { ..paper("a"), data_sets: names }])
}

test "a source has one spelling too, in one paper or two, at any size and with any status" {
  other = each("Beam-Energy", "beam\u{A0}energy")
  size = each(0.0, 1.0)
  var papers = [carrying("a", 0.0, 1.0, [("beam energy", size)]).paper, paper("b")]
  papers[1].status = :retracted
  papers[each(0, 1)].shared_uncertainties[other] = size
  expect validate(papers) fails :two_source_spellings("beam energy", found) and found == other
}

test "a source's name isn't compared with a data set's" {
  validate([Paper { ..carrying("a", 0.0, 1.0, [("run-2", 1.0)]).paper, data_sets: ["Run 2"] }])
}

test "a pin is exactly the id of a paper" {
  check_pins(["b", "a", "b"], [paper("a"), paper("b")])
  near = each("A", "a ", "")
  expect check_pins(["a", near], [paper("a")]) fails :unknown_pin(id) and id == near
  expect check_pins(["a"], []) fails :unknown_pin("a")
}
