// A search along direct replacements finds exactly the papers that replace one through a chain.
part of replacements

// Each one found directly replaces `id`, or one that was found before it.
spec fn is_search_from(id: Str, found: [Text], papers: [Paper]) -> Bool {
  every at, later in found {
    replaces_directly(later, id, papers)
      or any before in 0..at { replaces_directly(later, found[before], papers) }
  }
}

// No other paper directly replaces `id`, or one that was found.
spec fn is_exhausted(id: Str, found: [Text], papers: [Paper]) -> Bool {
  every paper in papers {
    every earlier in paper.replaces {
      if earlier == id or found.has(earlier) { found.has(paper.id) }
    }
  }
}

proof fn each_found_replaces(found: [Text], id: Str, papers: [Paper]) {
  require is_search_from(id, found, papers)
  claim every later in found { replaces(later, id, papers) }

  prove every at in 0..found.size { replaces(found[at], id, papers) } by {
    chain_counts(found[at], id, papers, Steps { count: papers_between(found, at, id, papers) })
  }
}

// How many papers lie between the one found `at` this position and `id`.
spec fn papers_between(found: [Text], at: Int, id: Str, papers: [Paper]) -> Int {
  claim result >= 0
  claim if is_search_from(id, found, papers) and 0 <= at < found.size {
    replaces_through(found[at], id, papers, result)
  }

  decreases at

  if not (0 <= at < found.size) or replaces_directly(found[at], id, papers) { return 0 }
  before =
    found[..at].find_where(earlier => replaces_directly(found[at], earlier, papers)) else return 0
  papers_between(found, before, id, papers) + 1
}

proof fn chain_counts(later: Str, earlier: Str, papers: [Paper], steps: Steps) {
  require replaces_through(later, earlier, papers, steps.count)
  claim replaces(later, earlier, papers)
}

proof fn none_is_missed(found: [Text], id: Str, papers: [Paper]) {
  require is_exhausted(id, found, papers)
  claim every later: Text {
    if replaces(later, id, papers) { found.has(later) }
  }

  prove every later: Text {
    every steps: Steps {
      if replaces_through(later, id, papers, steps.count) { found.has(later) }
    }
  } by {
    chain_is_found(later, found, id, papers, steps.count)
  }
}

proof fn chain_is_found(later: Str, found: [Text], id: Str, papers: [Paper], between: Int) {
  require is_exhausted(id, found, papers), replaces_through(later, id, papers, between)
  claim found.has(later)
  decreases between

  if between > 0 {
    prove every middle in papers {
      if replaces_through(middle.id, id, papers, between - 1) { found.has(middle.id) }
    } by {
      chain_is_found(middle.id, found, id, papers, between - 1)
    }
  }
}

// From any paper of a circle, a chain leads on to its first.
proof fn circle_returns(ids: [Text], at: Int, papers: [Paper]) {
  require is_circle(ids, papers), 0 <= at < ids.size
  claim replaces_through(ids[at], ids[0], papers, ids.size - 1 - at)
  decreases ids.size - at

  if at + 1 < ids.size { circle_returns(ids, at + 1, papers) }
}

pub proof fn chains_join(later: Str, middle: Str, earlier: Str, papers: [Paper]) {
  claim if replaces(later, middle, papers) and replaces(middle, earlier, papers) {
    replaces(later, earlier, papers)
  }

  prove every first: Steps, second: Steps {
    if replaces_through(later, middle, papers, first.count)
        and replaces_through(middle, earlier, papers, second.count) {
      replaces(later, earlier, papers)
    }
  } by {
    chains_add_up(later, middle, earlier, papers, first.count, second.count)
    chain_counts(later, earlier, papers, Steps {
      count: max(first.count, 0) + max(second.count, 0) + 1,
    })
  }
}

proof fn chains_add_up(
  later: Str,
  middle: Str,
  earlier: Str,
  papers: [Paper],
  first: Int,
  second: Int,
) {
  require replaces_through(later, middle, papers, first)
  require replaces_through(middle, earlier, papers, second)
  claim replaces_through(later, earlier, papers, max(first, 0) + max(second, 0) + 1)
  decreases first

  if first > 0 {
    prove every next in papers {
      if replaces_through(next.id, middle, papers, first - 1) {
        replaces_through(next.id, earlier, papers, first + max(second, 0))
      }
    } by {
      chains_add_up(next.id, middle, earlier, papers, first - 1, second)
    }
  }
}

spec fn state_same_replacements(a: [Paper], b: [Paper]) -> Bool {
  a.size == b.size
    and every at in 0..a.size { a[at].id == b[at].id and a[at].replaces == b[at].replaces }
}

// Chains don't depend on the status of the papers along them.
pub proof fn same_replacements(a: [Paper], b: [Paper]) {
  require state_same_replacements(a, b)
  claim every later: Text, earlier: Text {
    replaces(later, earlier, a) == replaces(later, earlier, b)
  }

  prove every later: Text, earlier: Text, steps: Steps {
    replaces_through(later, earlier, a, steps.count)
      == replaces_through(later, earlier, b, steps.count)
  } by {
    same_chains(later, earlier, a, b, steps.count)
  }
}

proof fn same_chains(later: Str, earlier: Str, a: [Paper], b: [Paper], between: Int) {
  require state_same_replacements(a, b)
  claim replaces_through(later, earlier, a, between) == replaces_through(later, earlier, b, between)
  decreases between

  if between > 0 {
    prove every middle in a {
      replaces_through(middle.id, earlier, a, between - 1)
        == replaces_through(middle.id, earlier, b, between - 1)
    } by {
      same_chains(middle.id, earlier, a, b, between - 1)
    }
  }
}
