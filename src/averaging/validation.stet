// Refuses papers that don't make sense together. Each of these is likely a slip of the reviewer's,
// and guessing at it could count the same data twice.
import unicode
import ./papers { Paper }
import ./problems { Problem }
import ./replacements

pub spec fn has_distinct_ids(papers: [Paper]) -> Bool {
  every i, a in papers {
    every j, b in papers { i == j or a.id != b.id }
  }
}

pub fn validate(papers: [Paper]) {
  claim if succeeds { has_distinct_ids(papers) }

  positions = positions_by_id(papers)
  for paper in papers { check_references(paper, papers, positions) }
  if replacements.find_cycle(papers) is some(ids) { fail Problem.replacement_cycle(ids) }
  check_spellings(papers)
}

fn positions_by_id(papers: [Paper]) -> Map<Text, Size> {
  claim if succeeds { has_distinct_ids(papers) }

  var positions = Map<Text, Size>()
  for at, paper in papers {
    invariant every earlier in 0..at { positions.get(papers[earlier].id) == earlier }

    if positions.has(paper.id) { fail Problem.duplicate_id(paper.id) }
    positions[paper.id] = at
  }

  positions
}

fn check_references(paper: Paper, papers: [Paper], positions: Map<Text, Size>) {
  for id in paper.replaces {
    if not positions.has(id) { fail Problem.unknown_id(paper.id, id) }
  }

  for id, coefficient in paper.correlations {
    if id == paper.id { fail Problem.correlated_with_itself(id) }
    at = positions.get(id) else fail Problem.unknown_id(paper.id, id)
    if papers[at].correlations.get(paper.id) is some(theirs) and theirs != coefficient {
      fail Problem.conflicting_correlations(paper.id, id)
    }
  }
}

// Data sets are matched by their exact names, so "Run 2" beside "run-2" would hide an overlap.
fn check_spellings(papers: [Paper]) {
  var spellings = Map<Text, Text>()
  for paper in papers {
    for name in paper.data_sets {
      first = spellings.get_or_insert(spelling_key(name), name)
      if first != name { fail Problem.two_spellings(first, name) }
    }
  }
}

fn spelling_key(name: Str) -> Text {
  var key = ""
  for char in unicode.name_key(name).chars {
    if not is_separator(char) { key.push_char(char) }
  }

  key
}

// Text that's pasted from a paper brings the minus sign, and characters that can't be seen.
fn is_separator(char: Char) -> Bool {
  char.is_space()
    or char is '_' | '\u{2212}'
    or unicode.category(char) is :dash_punctuation
    or unicode.is_default_ignorable(char)
}
