// Judges each paper by itself, against the policy.
import ./papers { Paper }
import ./policies { Policy }
import ./verdicts { Reason }

spec fn has_uncertainty(paper: Paper) -> Bool {
  (any part in paper.uncertainties { part > 0.0 })
    or any _, size in paper.shared_uncertainties { size != 0.0 }
}

pub spec fn is_acceptable(paper: Paper, policy: Policy) -> Bool {
  policy.accepted_statuses.has(paper.status)
    and (every assumption in paper.assumptions { policy.accepted_assumptions.has(assumption) })
    and has_uncertainty(paper)
    and paper.data_sets.size > 0
}

// Whether `reason` is a true statement of why the paper fails the screen.
pub spec fn fails_screen_for(paper: Paper, policy: Policy, reason: Reason) -> Bool {
  match reason {
    :status_not_accepted(status) =>
      status == paper.status and not policy.accepted_statuses.has(status)
    :assumption_not_accepted(assumption) =>
      paper.assumptions.has(assumption) and not policy.accepted_assumptions.has(assumption)
    :no_uncertainty => not has_uncertainty(paper)
    :no_data_set => paper.data_sets.size == 0
    :superseded(_) | :overlaps(_) => false
  }
}

// Returns the first reason to refuse the paper, or none if it passes.
pub fn screen(paper: Paper, policy: Policy) -> Reason? {
  claim (result is none) == is_acceptable(paper, policy)
  claim if result is some(reason) { fails_screen_for(paper, policy, reason) }
  claim if paper.status is :retracted { result is not none }

  if not policy.accepted_statuses.has(paper.status) { return :status_not_accepted(paper.status) }
  for assumption in paper.assumptions {
    if not policy.accepted_assumptions.has(assumption) {
      return :assumption_not_accepted(assumption)
    }
  }

  if not paper.uncertainties.any(part => part > 0.0) and not paper.carries_a_source() {
    return :no_uncertainty
  }

  // Without a data set, there's no telling what the paper overlaps.
  if paper.data_sets.is_empty() { return :no_data_set }
  none
}
