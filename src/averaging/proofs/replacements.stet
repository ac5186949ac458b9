// A search along direct replacements finds exactly the papers that replace one through a chain.
part of replacements

// Each one found directly replaces `id`, or one that was found before it.
spec fn is_search_from(id: Str, found: [Text], papers: [Paper]) -> Bool {
  every at, later in found {
    replaces_directly(later, id, papers)
      or any before in 0..at { replaces_directly(later, found[before], papers) }
  }
}

// No other paper directly replaces `id`, or one that was found.
spec fn is_exhausted(id: Str, found: [Text], papers: [Paper]) -> Bool {
  every paper in papers {
    every earlier in paper.replaces {
      if earlier == id or found.has(earlier) { found.has(paper.id) }
    }
  }
}

proof fn each_found_replaces(found: [Text], id: Str, papers: [Paper]) {
  require is_search_from(id, found, papers)
  claim every later in found { replaces(later, id, papers) }

  prove every at in 0..found.size { replaces(found[at], id, papers) } by {
    chain_counts(found[at], id, papers, Steps { count: papers_between(found, at, id, papers) })
  }
}

// How many papers lie between the one found `at` this position and `id`.
spec fn papers_between(found: [Text], at: Int, id: Str, papers: [Paper]) -> Int {
  claim result >= 0
  claim if is_search_from(id, found, papers) and 0 <= at < found.size {
    replaces_through(found[at], id, papers, result)
  }

  decreases at

  if not (0 <= at < found.size) or replaces_directly(found[at], id, papers) { return 0 }
  before =
    found[..at].find_where(earlier => replaces_directly(found[at], earlier, papers)) else return 0
  papers_between(found, before, id, papers) + 1
}

proof fn chain_counts(later: Str, earlier: Str, papers: [Paper], steps: Steps) {
  require replaces_through(later, earlier, papers, steps.count)
  claim replaces(later, earlier, papers)
}

proof fn none_is_missed(found: [Text], id: Str, papers: [Paper]) {
  require is_exhausted(id, found, papers)
  claim every later: Text {
    if replaces(later, id, papers) { found.has(later) }
  }

  prove every later: Text {
    every steps: Steps {
      if replaces_through(later, id, papers, steps.count) { found.has(later) }
    }
  } by {
    chain_is_found(later, found, id, papers, steps.count)
  }
}

proof fn chain_is_found(later: Str, found: [Text], id: Str, papers: [Paper], between: Int) {
  require is_exhausted(id, found, papers), replaces_through(later, id, papers, between)
  claim found.has(later)
  decreases between

  if between > 0 {
    prove every middle in papers {
      if replaces_through(middle.id, id, papers, between - 1) { found.has(middle.id) }
    } by {
      chain_is_found(middle.id, found, id, papers, between - 1)
    }
  }
}

// From any paper of a circle, a chain leads on to its first.
proof fn circle_returns(ids: [Text], at: Int, papers: [Paper]) {
  require is_circle(ids, papers), 0 <= at < ids.size
  claim replaces_through(ids[at], ids[0], papers, ids.size - 1 - at)
  decreases ids.size - at

  if at + 1 < ids.size { circle_returns(ids, at + 1, papers) }
}
