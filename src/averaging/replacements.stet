// Follows the papers' statements that they replace one another.
import graph
import ./papers { Paper }

part proofs/replacements

pub spec data Steps { count: Int }

pub spec fn replaces_directly(later: Str, earlier: Str, papers: [Paper]) -> Bool {
  any paper in papers {
    paper.id == later and any id in paper.replaces { id == earlier }
  }
}

// A chain of replacements leads from `later` to `earlier`, with this many papers `between` them.
pub spec fn replaces_through(later: Str, earlier: Str, papers: [Paper], between: Int) -> Bool {
  decreases between

  if between <= 0 { return replaces_directly(later, earlier, papers) }
  any middle in papers {
    replaces_directly(later, middle.id, papers)
      and replaces_through(middle.id, earlier, papers, between - 1)
  }
}

// `later` replaces `earlier`, directly or through any number of others.
pub spec fn replaces(later: Str, earlier: Str, papers: [Paper]) -> Bool {
  opaque
  any steps: Steps { replaces_through(later, earlier, papers, steps.count) }
}

// Each of these directly replaces the next, and the last replaces the first.
pub spec fn is_circle(ids: [Text], papers: [Paper]) -> Bool {
  ids.size > 0 and every at, id in ids {
    replaces_directly(id, ids[if at + 1 < ids.size { at + 1 } else { 0 }], papers)
  }
}

pub type Replacements {
  replacers: Map<Text, List<Text>>,  // for an id, the ids that directly replace it, sorted
  pub readonly papers: ProofOnly<List<Paper>>,
}
  claim every paper in @papers {
    every earlier in paper.replaces { @replacers.get(earlier) is some(ids) and ids.has(paper.id) }
  }
  claim every earlier, ids in @replacers {
    every later in ids { replaces_directly(later, earlier, @papers) }
  }

pub fn Replacements.among(papers: [Paper]) -> Replacements {
  claim identical(result.papers, papers)

  var replacers = Map<Text, List<Text>>()
  for paper in papers {
    for earlier in paper.replaces { replacers.get_or_insert(earlier, []).push(paper.id) }
  }

  for _, edit ids in replacers { ids.sort() }
  Replacements { replacers, papers: proof_only(papers) }
}

fn Replacements.direct(self, id: Str) -> List<Text> {
  claim every later in result { replaces_directly(later, id, @papers) }
  claim every paper in @papers {
    every earlier in paper.replaces {
      if earlier == id { result.has(paper.id) }
    }
  }

  @replacers.get(id) else []
}

// Returns the nearest acceptable paper that replaces this one. The chain may pass through papers
// that aren't acceptable, as when a journal article replaces a preprint that replaced this one.
pub fn Replacements.successor(self, id: Str, acceptable: Set<Text>) -> Text? {
  claim match result {
    some(later) => acceptable.has(later) and replaces(later, id, @papers)
    none => every later in acceptable { not replaces(later, id, @papers) }
  }

  found = graph.reachable(@direct(id), later => @direct(later))
  nearest_first = found.keys()
  prove every later in found { nearest_first.has(later) }
  prove every earlier in nearest_first {
    every later in @direct(earlier) { nearest_first.has(later) }
  }

  proof each_found_replaces(nearest_first, id, @papers)
  proof none_is_missed(nearest_first, id, @papers)
  nearest_first.first_where(later => acceptable.has(later))
}

// Returns the ids of papers that replace one another in a circle, if there are any.
pub fn find_cycle(papers: [Paper]) -> List<Text>? {
  claim if result is some(ids) {
    is_circle(ids, papers) and any paper in papers { replaces(paper.id, paper.id, papers) }
  }

  var edges = List<(Text, Text)>()
  for paper in papers {
    for earlier in paper.replaces { edges.push((paper.id, earlier)) }
  }

  :cycle(ids) = graph.dependency_order(papers.map(paper => Text(paper.id)), edges) else return none

  // `dependency_order` has no claims, so its answer is checked before anything is refused for it.
  if not Replacements.among(papers).has_circle(ids) { panic("the cycle that was found is one") }
  proof circle_returns(ids, 0, papers)
  proof chain_counts(ids[0], ids[0], papers, Steps { count: ids.size - 1 })
  ids
}

fn Replacements.has_circle(self, ids: [Text]) -> Bool {
  claim if result { is_circle(ids, @papers) }

  for at, id in ids {
    next = if at + 1 < ids.size { at + 1 } else { 0 }
    if not @direct(ids[next]).has(id) { return false }
  }

  ids.size > 0
}
