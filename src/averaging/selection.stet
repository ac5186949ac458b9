// Chooses the papers that enter the average: the screen comes first, then replacements, and then
// overlaps.
import ./papers { Paper }
import ./policies { Policy }
import ./ranking { deciding_preference, standing }
import ./replacements { Replacements }
import ./screening { screen }
import ./verdicts { Overlap, Verdict }

// Returns a verdict for each paper, in the same order.
pub fn select(papers: [Paper], policy: Policy) -> List<Verdict> {
  var verdicts = judge_eligibility(papers, policy)
  resolve_overlaps(papers, policy, edit verdicts)
  verdicts
}

// Excludes the papers that fail the screen, and those that are superseded.
fn judge_eligibility(papers: [Paper], policy: Policy) -> List<Verdict> {
  replacements = Replacements.among(papers)
  var acceptable = Set<Text>()
  for paper in papers {
    if screen(paper, policy) is none { acceptable.add(paper.id) }
  }

  papers.map(paper => {
    if screen(paper, policy) is some(reason) { return Verdict.excluded(reason) }
    if replacements.successor(paper.id, acceptable) is some(id) {
      return Verdict.excluded(:superseded(id))
    }

    Verdict.included
  })
}

// Goes through the papers that are still in, best first, and excludes each that would count the
// same data again. So only a paper that ends up included can displace another.
fn resolve_overlaps(papers: [Paper], policy: Policy, edit verdicts: List<Verdict>) {
  var kept = List<Size>()
  for at in best_first(papers, policy) {
    if verdicts[at] is not :included { continue }
    match find_overlap(papers, kept, papers[at], policy) {
      some(overlap) => verdicts[at] = :excluded(:overlaps(overlap))
      none => kept.push(at)
    }
  }
}

fn best_first(papers: [Paper], policy: Policy) -> List<Size> {
  standings = papers.map(paper => standing(paper, policy))
  var order = List<Size>.filled_by(papers.size, at => at)
  order.sort_by(at => standings[at])
  order
}

// Finds the first of the `kept` papers that shares data with `paper`, with no correlation supplied.
fn find_overlap(papers: [Paper], kept: [Size], paper: Paper, policy: Policy) -> Overlap? {
  for at in kept {
    winner = papers[at]
    data_set = paper.data_sets.first_where(name => winner.data_sets.has(name)) else continue
    if paper.correlation_with(winner) is none {
      decided_by = deciding_preference(winner, paper, policy)
      return Overlap { winner: winner.id, data_set, decided_by }
    }
  }

  none
}
