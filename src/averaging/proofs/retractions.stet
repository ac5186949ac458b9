// Retracting a paper that keeps no other out changes nothing about which others are included.
part of retractions

// The paper reached the choice among overlaps.
spec fn is_eligible(verdict: Verdict) -> Bool { verdict is :included | :excluded(:overlaps(_)) }

proof fn others_stay_eligible(
  other: Size,
  at: Size,
  papers: [Paper],
  retracted: [Paper],
  policy: Policy,
) {
  spec before = select(papers, policy)
  spec after = select(retracted, policy)

  require is_retraction(retracted, papers, at), other < papers.size
  require before.size == after.size, not may_keep_others_out(at, papers, before)

  claim is_eligible(after[other]) == (other != at and is_eligible(before[other]))

  same_replacements(papers, retracted)
  if before[at] is :excluded(:superseded(successor)) {
    chains_join(successor, papers[at].id, papers[other].id, papers)
  }

  // Whatever was superseded is also replaced by a paper that isn't the retracted one.
  prove if before[other] is :excluded(:superseded(_)) {
    any i, later in papers {
      i != at and is_acceptable(later, policy) and replaces(later.id, papers[other].id, papers)
    }
  }

  prove if before[other] is :excluded(:superseded(_)) {
    any later in retracted {
      is_acceptable(later, policy) and replaces(later.id, retracted[other].id, retracted)
    }
  }
}

// By induction on a paper's `place` in the order of preference, since only a better one can
// displace it.
proof fn others_stay_included(
  place: Size,
  order: [Size],
  at: Size,
  papers: [Paper],
  retracted: [Paper],
  policy: Policy,
) {
  spec before = select(papers, policy)
  spec after = select(retracted, policy)
  spec other = order[place]

  require is_retraction(retracted, papers, at), has_distinct_ids(papers)
  require before.size == after.size, not may_keep_others_out(at, papers, before)
  require is_ranked(papers, order, policy), every i in 0..papers.size { order.has(i) }
  require place < order.size

  claim (after[other] is :included) == (other != at and before[other] is :included)

  decreases place

  others_stay_eligible(other, at, papers, retracted, policy)
  prove every earlier in 0..place {
    (after[order[earlier]] is :included)
      == (order[earlier] != at and before[order[earlier]] is :included)
  } by {
    others_stay_included(earlier, order, at, papers, retracted, policy)
  }

  prove every later in place + 1..order.size {
    not outranks(papers[order[later]], papers[other], policy)
  } by {
    only_one_outranks(papers[other], papers[order[later]], policy)
  }
}
