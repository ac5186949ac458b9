// Works out which papers would be included if one of them were retracted.
import ./papers { Paper }
import ./policies { Policy }
import ./ranking { Ranking, is_ranked, only_one_outranks, outranks }
import ./replacements { chains_join, replaces, same_replacements }
import ./screening { is_acceptable }
import ./selection { select }
import ./validation { has_distinct_ids }
import ./verdicts { Verdict }

part proofs/retractions

// These are the same papers, except that the one `at` this position is retracted.
pub spec fn is_retraction(retracted: [Paper], papers: [Paper], at: Size) -> Bool {
  at < papers.size
    and retracted.size == papers.size
    and identical(retracted[at], Paper { ..papers[at], status: :retracted })
    and every other in 0..papers.size { other == at or identical(retracted[other], papers[other]) }
}

// For each paper, whether it's included.
pub fn inclusions(verdicts: [Verdict]) -> List<Bool> {
  verdicts.map(verdict => verdict is :included)
}

// The paper stays in the submission, so that replacements still pass through it.
pub fn retract(at: Size, take papers: List<Paper>) -> List<Paper> {
  claim is_retraction(result, old papers, at)

  papers[at].status = :retracted
  papers
}

// For each paper, whether it's included once the one `at` this position is retracted. `verdicts`
// are those of the papers as they stand.
pub fn inclusions_without(
  at: Size,
  papers: [Paper],
  policy: Policy,
  verdicts: [Verdict],
) -> List<Bool> {
  proved require at < papers.size, has_distinct_ids(papers), verdicts == select(papers, policy)
  claim result.size == papers.size
  claim if select(retract(at, papers), policy) returns again { result == inclusions(again) }

  if may_keep_others_out(at, papers, verdicts) {
    return inclusions(select(retract(at, papers), policy))
  }

  proof if select(retract(at, papers), policy) returns again {
    order = Ranking.under(policy).best_first(papers)
    prove every place, other in order {
      (again[other] is :included) == (other != at and verdicts[other] is :included)
    } by {
      others_stay_included(place, order, at, papers, retract(at, papers), policy)
    }
  }

  // Choosing again for each of thousands of independent papers would take minutes.
  var included = inclusions(verdicts)
  included[at] = false
  included
}

// A reason that doesn't name a paper still holds without it. And if another paper supersedes it,
// that one replaces whatever it does.
fn may_keep_others_out(at: Size, papers: [Paper], verdicts: [Verdict]) -> Bool {
  id = papers[at].id
  if verdicts[at] is :excluded(:superseded(successor)) and successor != id { return false }
  verdicts.any(verdict => blames(verdict, id))
}

fn blames(verdict: Verdict, id: Str) -> Bool {
  match verdict {
    :excluded(:superseded(successor)) => successor == id
    :excluded(:overlaps(overlap)) => overlap.winner == id
    else => false
  }
}
