// Follows the papers' statements that they replace one another.
import graph
import ./papers { Paper }

pub type Replacements {
  replacers: Map<Text, List<Text>>,  // for an id, the ids that directly replace it, sorted
}

pub fn Replacements.among(papers: [Paper]) -> Replacements {
  claim every paper in papers {
    every earlier in paper.replaces { result.direct(earlier).has(paper.id) }
  }

  claim every id, _ in result.replacers {
    any paper in papers { paper.replaces.any(earlier => earlier == id) }
  }

  var replacers = Map<Text, List<Text>>()
  for paper in papers {
    for earlier in paper.replaces { replacers.get_or_insert(earlier, []).push(paper.id) }
  }

  for _, edit ids in replacers { ids.sort() }
  Replacements { replacers }
}

pub fn Replacements.direct(self, id: Str) -> List<Text> { @replacers.get(id) else [] }

// Returns the nearest acceptable paper that replaces this one. The chain may pass through papers
// that aren't acceptable, as when a journal article replaces a preprint that replaced this one.
pub fn Replacements.successor(self, id: Str, acceptable: Set<Text>) -> Text? {
  claim if result is some(later) { acceptable.has(later) and @direct(id).size > 0 }
  claim if result is none {
    every later in @direct(id) { not acceptable.has(later) }
  }

  nearest_first = graph.reachable(@direct(id), later => @direct(later)).keys()
  nearest_first.first_where(later => acceptable.has(later))
}

// Returns the ids of papers that replace one another in a circle, if there are any.
pub fn find_cycle(papers: [Paper]) -> List<Text>? {
  var edges = List<(Text, Text)>()
  for paper in papers {
    for earlier in paper.replaces { edges.push((paper.id, earlier)) }
  }

  match graph.dependency_order(papers.map(paper => Text(paper.id)), edges) {
    :sorted(_) => none
    :cycle(ids) => ids
  }
}
