// Refuses papers that don't make sense together. Each of these is likely a slip of the reviewer's,
// and guessing at it could count the same data twice.
import unicode
import ./papers { Name, Paper }
import ./problems { Problem }
import ./replacements { find_cycle, is_circle, replaces }

part proofs/validation

pub spec fn has_distinct_ids(papers: [Paper]) -> Bool {
  every i, a in papers {
    every j, b in papers { i == j or a.id != b.id }
  }
}

spec fn is_submitted(id: Str, papers: [Paper]) -> Bool {
  any paper in papers { paper.id == id }
}

spec fn disagree(a: Paper, b: Paper) -> Bool {
  a.correlations.get(b.id) is some(ours)
    and b.correlations.get(a.id) is some(theirs)
    and ours != theirs
}

spec fn has_sound_references(paper: Paper, papers: [Paper]) -> Bool {
  (every id in paper.replaces { is_submitted(id, papers) })
    and (every id, _ in paper.correlations { id != paper.id and is_submitted(id, papers) })
    and every other in papers { not disagree(paper, other) }
}

spec fn is_data_set(name: Str, papers: [Paper]) -> Bool {
  any paper in papers {
    any used in paper.data_sets { used == name }
  }
}

spec fn is_source(name: Str, papers: [Paper]) -> Bool {
  any paper in papers {
    any given, _ in paper.shared_uncertainties { given == name }
  }
}

spec fn look_alike(a: Str, b: Str) -> Bool { a != b and spelling_key(a) == spelling_key(b) }

spec fn has_one_spelling_each(papers: [Paper]) -> Bool {
  every a in papers {
    every b in papers {
      every ours in a.data_sets {
        every theirs in b.data_sets { not look_alike(ours, theirs) }
      }
    }
  }
}

spec fn sources_have_one_spelling(papers: [Paper]) -> Bool {
  every a in papers {
    every b in papers {
      every ours, _ in a.shared_uncertainties {
        every theirs, _ in b.shared_uncertainties { not look_alike(ours, theirs) }
      }
    }
  }
}

// Apart from any circle of replacements, these papers make sense together.
pub spec fn fit_together(papers: [Paper]) -> Bool {
  has_distinct_ids(papers)
    and (every paper in papers { has_sound_references(paper, papers) })
    and has_one_spelling_each(papers)
    and sources_have_one_spelling(papers)
}

pub spec fn is_sound(papers: [Paper]) -> Bool {
  fit_together(papers) and every paper in papers { not replaces(paper.id, paper.id, papers) }
}

// Whether `problem` is a true statement about these papers.
pub spec fn is_slip_in(problem: Problem, papers: [Paper]) -> Bool {
  match problem {
    :duplicate_id(id) => any i, a in papers {
      any j, b in papers { i != j and a.id == id and b.id == id }
    }
    :unknown_id(named_by, id) => not is_submitted(id, papers) and any paper in papers {
      paper.id == named_by
        and (paper.correlations.has(id) or any earlier in paper.replaces { earlier == id })
    }
    :correlated_with_itself(id) => any paper in papers {
      paper.id == id and paper.correlations.has(id)
    }
    :conflicting_correlations(first, second) => any a in papers {
      any b in papers { a.id == first and b.id == second and disagree(a, b) }
    }
    :replacement_cycle(ids) => is_circle(ids, papers)
    :two_spellings(a, b) => is_data_set(a, papers) and is_data_set(b, papers) and look_alike(a, b)
    :two_source_spellings(a, b) =>
      is_source(a, papers) and is_source(b, papers) and look_alike(a, b)
    :unknown_pin(_) | :impossible_correlations(_) | :overflow | :too_precise(_) => false
  }
}

pub spec fn are_submitted(ids: [Text], papers: [Paper]) -> Bool {
  every id in ids { is_submitted(id, papers) }
}

// Whether `problem` names the first of the `pinned` ids that no paper has.
pub spec fn is_slip_in_pins(problem: Problem, pinned: [Text], papers: [Paper]) -> Bool {
  problem is :unknown_pin(id)
    and not is_submitted(id, papers)
    and any at, pin in pinned { pin == id and are_submitted(pinned[..at], papers) }
}

pub fn validate(papers: [Paper]) {
  claim if succeeds { fit_together(papers) }
  claim if is_sound(papers) { succeeds }
  claim if fails problem { is_slip_in(problem, papers) }

  positions = positions_by_id(papers)
  for paper in papers { check_references(paper, papers, positions) }
  if find_cycle(papers) is some(ids) { fail Problem.replacement_cycle(ids) }
  check_spellings(papers)
}

pub fn check_pins(pinned: [Text], papers: [Paper]) {
  claim succeeds == are_submitted(pinned, papers)
  claim if fails problem { is_slip_in_pins(problem, pinned, papers) }

  ids = Set.of(papers.map(paper => Text(paper.id)))
  for id in pinned {
    if not ids.has(id) { fail Problem.unknown_pin(id) }
  }
}

fn positions_by_id(papers: [Paper]) -> Map<Text, Size> {
  claim succeeds == has_distinct_ids(papers)
  claim if succeeds { are_positions_in(result, papers) }
  claim if fails problem { is_slip_in(problem, papers) }

  var positions = Map<Text, Size>()
  for at, paper in papers {
    invariant are_positions_in(positions, papers[..at])

    if positions.has(paper.id) { fail Problem.duplicate_id(paper.id) }
    positions[paper.id] = at
  }

  positions
}

fn check_references(paper: Paper, papers: [Paper], positions: Map<Text, Size>) {
  proved require are_positions_in(positions, papers), any each in papers { identical(each, paper) }
  claim succeeds == has_sound_references(paper, papers)
  claim if fails problem { is_slip_in(problem, papers) }

  for id in paper.replaces {
    if not positions.has(id) { fail Problem.unknown_id(paper.id, id) }
  }

  for id, coefficient in paper.correlations {
    if id == paper.id { fail Problem.correlated_with_itself(id) }
    at = positions.get(id) else fail Problem.unknown_id(paper.id, id)
    if papers[at].correlations.get(paper.id) is some(theirs) and theirs != coefficient {
      fail Problem.conflicting_correlations(paper.id, id)
    }
  }
}

// Names are matched exactly, so "Run 2" beside "run-2" would hide an overlap, and two spellings of
// a source would hide a correlation.
fn check_spellings(papers: [Paper]) {
  claim succeeds == (has_one_spelling_each(papers) and sources_have_one_spelling(papers))
  claim if fails problem { is_slip_in(problem, papers) }

  if find_look_alikes(papers.flat_map(paper => paper.data_sets)) is some((a, b)) {
    fail Problem.two_spellings(a, b)
  }

  if find_look_alikes(papers.flat_map(paper => paper.shared_uncertainties.keys())) is some((a, b)) {
    fail Problem.two_source_spellings(a, b)
  }
}

fn find_look_alikes(names: [Name]) -> (Text, Text)? {
  claim match result {
    some((a, b)) => is_among(a, names) and is_among(b, names) and look_alike(a, b)
    none => every a in names {
      every b in names { not look_alike(a, b) }
    }
  }

  var spellings = Map<Text, Text>()
  for at, name in names {
    invariant are_spellings_in(spellings, names)
    invariant are_recorded(names[..at], spellings)

    first = spellings.get_or_insert(spelling_key(name), name)
    if first != name { return (first, name) }
  }

  none
}

// Text that's pasted from a paper brings ligatures and raised characters, which NFKD makes plain.
// It also brings quotes, primes, stars and slashes that NFKD leaves as they are.
fn spelling_key(name: Str) -> Text {
  var kept = ""
  for char in unicode.nfkd(name).chars {
    match char {
      '\u{2018}' | '\u{2019}' | '\u{2032}' | '\u{2BC}' => kept.add("'")
      '"' | '\u{201C}' | '\u{201D}' => kept.add("''")  // NFKD has split a double prime in two.
      '\u{2217}' => kept.add("*")
      '\u{2215}' | '\u{2044}' => kept.add("/")
      else => if not is_separator(char) { kept.push_char(char) }
    }
  }

  unicode.name_key(kept)
}

// A space, a dash, an underscore or a character that can't be seen.
fn is_separator(char: Char) -> Bool {
  char.is_space()
    or char is '\u{2212}' | '\u{2D7}' | '\u{2053}'  // two minus signs and the swung dash
    or unicode.category(char) is :dash_punctuation | :connector_punctuation | :control | :format
    or unicode.is_default_ignorable(char)
}
