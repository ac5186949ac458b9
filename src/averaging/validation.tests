import random
import ./papers { Coefficient }
import ./fixtures { measured, paper }

fn correlated(id: Str, other: Str, coefficient: Coefficient) -> Paper {
  var result = paper(id)
  result.correlations[other] = coefficient
  result
}

test "ids are distinct" {
  expect validate([paper("a"), paper("b"), paper("a")]) fails :duplicate_id("a")
}

test "a paper only refers to other papers that were submitted" {
  expect validate([Paper { ..paper("a"), replaces: ["b"] }]) fails :unknown_id("a", "b")
  expect validate([correlated("a", "b", 0.5)]) fails :unknown_id("a", "b")
  expect validate([correlated("a", "a", 0.5)]) fails :correlated_with_itself("a")
  expect validate([Paper { ..paper("a"), replaces: ["a"] }]) fails :replacement_cycle(["a"])
}

test "both papers may give their correlation, if they agree" {
  validate([correlated("a", "b", 0.5), correlated("b", "a", 0.5)])
  expect validate([
    correlated("a", "b", 0.5),
    correlated("b", "a", 0.4),
  ]) fails :conflicting_correlations("a", "b")
}

test "a data set has one spelling" {
  first = Paper { ..paper("a"), data_sets: ["Run 2"] }
  validate([first, Paper { ..paper("b"), data_sets: ["Run 2", "Run 2b"] }])
  other = each("run 2", "Run 2 ", "Run2", "RUN-2", "run_2", "Run\u{A0}2", "Run\u{2013}2")
  expect validate([first, Paper { ..paper("b"), data_sets: [other] }]) fails :two_spellings(
    "Run 2",
    _,
  )
}

test "a minus sign or an invisible character doesn't hide a shared data set" {
  between = each("\u{2212}", "\u{FF0D}", "\u{2009}", "\u{AD}", " \u{200B}", " \u{FEFF}")
  first = Paper { ..paper("a"), data_sets: ["Run 2"] }
  pasted = Paper { ..paper("b"), data_sets: ["Run{between}2"] }
  expect validate([first, pasted]) fails :two_spellings("Run 2", _)
}

test "a control character, a raised minus sign or a ligature doesn't hide a shared data set" {
  (typed, pasted) =
    each(("Run 2", "Run\u{2} 2"), ("e-p 1998", "e\u{207B}p 1998"), ("fill 7", "\u{FB01}ll 7"))
  expect_two_spellings(typed, pasted)
}

fn expect_two_spellings(typed: Str, pasted: Str) {
  first = Paper { ..paper("a"), data_sets: [typed] }
  expect validate([first, Paper { ..paper("b"), data_sets: [pasted] }]) fails :two_spellings(_, _)
}

fn chars_with(property: Str) -> List<Char> {
  ranges = unicode.property_ranges(property) else panic("Unicode has this property")
  var chars = List<Char>()
  for range in ranges.chunks(2) {
    for code in range[0]..=range[1] {
      chars.push(Char.of(u32(code)) else panic("it's a character"))
    }
  }

  chars
}

test "no space, dash, underscore or invisible character in Unicode hides an overlap, anywhere" {
  property = each("White_Space", "Dash", "Pc", "Default_Ignorable_Code_Point", "Cc", "Cf")
  (before, after) = each(("", "Run2"), ("Run", "2"), ("Run2", ""), ("Fre", "\u{301}jus"))
  for char in chars_with(property) {
    expect_two_spellings("{before}{after}", "{before}{char}{after}")
  }
}

test "no case or typographic form of a character hides an overlap" {
  for char in chars_with("Changes_When_NFKC_Casefolded") {
    pasted = "run {char}"
    typed = unicode.lower(unicode.nfkc(pasted))
    if typed != pasted { expect_two_spellings(typed, pasted) }
  }
}

// The ways to write each mark that README.md lists.
const single_quotes: List<Text> = ["'", "\u{2018}", "\u{2019}", "\u{2032}", "\u{2BC}"]
const double_quotes: List<Text> = ["\"", "\u{201C}", "\u{201D}", "\u{2033}"]
const stars: List<Text> = ["*", "\u{2217}"]
const slashes: List<Text> = ["/", "\u{2215}", "\u{2044}"]
const minus_signs: List<Text> = ["", "-", "\u{2212}", "\u{2D7}"]

fn groups_of_marks() -> List<List<Text>> {
  pairs = single_quotes.flat_map(first => single_quotes.map(second => first + second))
  [single_quotes, double_quotes + pairs, stars, slashes, minus_signs]
}

// Tries two names as data sets, and as sources.
fn expect_refused_if(are_alike: Bool, a: Str, b: Str) {
  on_data = [Paper { ..paper("a"), data_sets: [a] }, Paper { ..paper("b"), data_sets: [b] }]
  with_sources = [
    measured("a", 0.0, 1.0, [(a, 1.0)]).paper,
    measured("b", 0.0, 1.0, [(b, 1.0)]).paper,
  ]
  if are_alike and a != b {
    expect validate(on_data) fails :two_spellings(_, _)
    expect validate(with_sources) fails :two_source_spellings(_, _)
  } else {
    validate(on_data)
    validate(with_sources)
  }
}

test "two marks look alike exactly when they're in the same group" {
  groups = groups_of_marks()
  ours = each(0..5)
  theirs = each(0..5)
  for a in groups[ours] {
    for b in groups[theirs] { expect_refused_if(ours == theirs, "ψ{a} scan", "ψ{b} scan") }
  }
}

test "names that differ only by look-alike marks are refused, however many and wherever" (
  seed: u32,
) {
  var rng = random.new(seed), a = "", b = ""
  groups = groups_of_marks() + [["D", "d"], ["2", "²"], ["\u{301}"]]
  for _ in 0..rng.between(1, 8) {
    group = groups[rng.below(groups.size)]
    a += group[rng.below(group.size)]
    b += group[rng.below(group.size)]
  }

  expect_refused_if(true, "ψ{a}", "ψ{b}")
  expect_refused_if(true, "{a}ψ", "{b}ψ")
}

test "names that differ by a letter, an accent, a digit or another sign are different data sets" {
  names: List<Name> = [
    "e+p",
    "e\u{207B}p",
    "e±p",
    "Frejus",
    "Fréjus",
    "2.76 TeV",
    "27.6 TeV",
    "ψ(2S)",
    "Υ(2S)",
  ]
  validate([Paper { ..paper("a"), data_sets: names }])
}

test "a source has one spelling, in one paper or two, at any size and with any status" {
  other = each("Beam-Energy", "beam\u{A0}energy")
  size = each(0.0, 1.0)
  var papers = [measured("a", 0.0, 1.0, [("beam energy", size)]).paper, paper("b")]
  papers[1].status = :retracted
  papers[each(0, 1)].shared_uncertainties[other] = size
  expect validate(papers) fails :two_source_spellings("beam energy", found) and found == other
}

test "a source's name isn't compared with a data set's" {
  validate([Paper { ..measured("a", 0.0, 1.0, [("run-2", 1.0)]).paper, data_sets: ["Run 2"] }])
}

test "a pin is exactly the id of a paper" {
  check_pins(["b", "a", "b"], [paper("a"), paper("b")])
  near = each("A", "a ", "")
  expect check_pins(["a", near], [paper("a")]) fails :unknown_pin(id) and id == near
  expect check_pins(["a"], []) fails :unknown_pin("a")
}
