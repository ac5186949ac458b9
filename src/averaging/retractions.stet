// Works out which papers would be included if one of them were retracted.
import ./papers { Paper }
import ./policies { Policy }
import ./selection { select }
import ./verdicts { Verdict }

// For each paper, whether it's included.
pub fn inclusions(verdicts: [Verdict]) -> List<Bool> {
  verdicts.map(verdict => verdict is :included)
}

// The paper stays in the submission, so that replacements still pass through it.
pub fn retract(at: Size, take papers: List<Paper>) -> List<Paper> {
  papers[at].status = :retracted
  papers
}

// For each paper, whether it's included once the one `at` this position is retracted. `verdicts`
// are those of the papers as they stand.
pub fn inclusions_without(
  at: Size,
  papers: [Paper],
  policy: Policy,
  verdicts: [Verdict],
) -> List<Bool> {
  if may_keep_others_out(at, papers, verdicts) {
    return inclusions(select(retract(at, papers), policy))
  }

  // Choosing again for each of thousands of independent papers would take minutes.
  var included = inclusions(verdicts)
  included[at] = false
  included
}

// A reason that doesn't name a paper still holds without it. And whatever a superseded paper
// replaces, its successor replaces too.
fn may_keep_others_out(at: Size, papers: [Paper], verdicts: [Verdict]) -> Bool {
  verdicts[at] is not :excluded(:superseded(_))
    and verdicts.any(verdict => blames(verdict, papers[at].id))
}

fn blames(verdict: Verdict, id: Str) -> Bool {
  match verdict {
    :excluded(:superseded(successor)) => successor == id
    :excluded(:overlaps(overlap)) => overlap.winner == id
    else => false
  }
}
