// Orders papers by the policy: the pinned ones come first, and then its preferences decide.
import ./digits { to_12_digits }
import ./papers { Paper }
import ./policies { Policy, Preference }
import ./verdicts { Decider, as_decider }

pub spec fn is_better_by(preference: Preference, a: Paper, b: Paper, policy: Policy) -> Bool {
  match preference {
    :smallest_uncertainty => rounded_uncertainty(a) < rounded_uncertainty(b)
    :newest => a.year > b.year
    :best_status => any at, status in policy.accepted_statuses {
      status == a.status and every i in 0..=at { policy.accepted_statuses[i] != b.status }
    }
    :most_data_sets => Set.of(a.data_sets).size > Set.of(b.data_sets).size
  }
}

pub spec fn ties_on(preference: Preference, a: Paper, b: Paper, policy: Policy) -> Bool {
  not is_better_by(preference, a, b, policy) and not is_better_by(preference, b, a, policy)
}

// `a` is better by the first preference that tells the two apart, which is `decided_by`. If none
// does, its id comes first.
spec fn wins_on_merit(a: Paper, b: Paper, policy: Policy, decided_by: Preference?) -> Bool {
  opaque
  match decided_by {
    some(decider) => any at, preference in policy.preferences {
      preference == decider
        and is_better_by(preference, a, b, policy)
        and every earlier in 0..at { ties_on(policy.preferences[earlier], a, b, policy) }
    }
    none => a.id <= b.id
      and every preference in policy.preferences { ties_on(preference, a, b, policy) }
  }
}

// The preferences put `a` before `b`, or they have the same merits and the same id.
spec fn is_preferred(a: Paper, b: Paper, policy: Policy) -> Bool {
  opaque
  wins_on_merit(a, b, policy, none)
    or any decider in policy.preferences { wins_on_merit(a, b, policy, decider) }
}

spec fn is_pinned(paper: Paper, policy: Policy) -> Bool { policy.pinned.has(paper.id) }

// If only one of the two is pinned, that decides. Otherwise their merits do.
pub spec fn wins_by(a: Paper, b: Paper, policy: Policy, decided_by: Decider?) -> Bool {
  opaque
  if is_pinned(a, policy) != is_pinned(b, policy) {
    return is_pinned(a, policy) and decided_by is some(:pinned)
  }

  match decided_by {
    some(:pinned) => false
    some(:smallest_uncertainty) => wins_on_merit(a, b, policy, :smallest_uncertainty)
    some(:newest) => wins_on_merit(a, b, policy, :newest)
    some(:best_status) => wins_on_merit(a, b, policy, :best_status)
    some(:most_data_sets) => wins_on_merit(a, b, policy, :most_data_sets)
    none => wins_on_merit(a, b, policy, none)
  }
}

// The policy puts `a` before `b`, or they have the same merits and the same id.
pub spec fn outranks(a: Paper, b: Paper, policy: Policy) -> Bool {
  opaque
  if is_pinned(a, policy) != is_pinned(b, policy) { return is_pinned(a, policy) }
  is_preferred(a, b, policy)
}

// The papers at these positions are in the policy's order, and no position is repeated.
pub spec fn is_ranked(papers: [Paper], order: [Size], policy: Policy) -> Bool {
  (every at in order { at < papers.size }) and every later in 0..order.size {
    every earlier in 0..later {
      order[earlier] != order[later]
        and outranks(papers[order[earlier]], papers[order[later]], policy)
    }
  }
}

// A paper's sort key. The fields are compared in this order, and the lower one wins.
type Standing {
  pin_score: Int,
  preference_scores: List<Int>,  // in the policy's order
  id: Text,
}

Standing is Ordered

// The order that a policy puts papers in.
pub type Ranking {
  pub readonly policy: read Policy,
  pinned: Set<Text>,  // an index of the policy's pins, since there may be thousands
}
  claim every id: Text { @pinned.has(id) == @policy.pinned.has(id) }

pub fn Ranking.under(policy: Policy) -> Ranking {
  claim identical(result.policy, policy)

  Ranking { policy, pinned: Set.of(policy.pinned) }
}

// Returns the papers' positions.
pub fn Ranking.best_first(self, papers: [Paper]) -> List<Size> {
  claim is_ranked(papers, result, @policy)
  claim every at in 0..papers.size { result.has(at) }

  order = lowest_first(papers.map(paper => @standing(paper)))
  prove every later in 0..order.size {
    every earlier in 0..later {
      outranks(papers[order[earlier]], papers[order[later]], @policy)
    }
  } by {
    standing_follows_policy(papers[order[earlier]], papers[order[later]], self)
  }

  order
}

// Returns the standings' positions.
fn lowest_first(standings: [Standing]) -> List<Size> {
  claim every at in result { at < standings.size }
  claim every at in 0..standings.size { result.has(at) }
  claim every later in 0..result.size {
    every earlier in 0..later {
      result[earlier] != result[later] and standings[result[earlier]] <= standings[result[later]]
    }
  }

  var order = List<Size>.filled_by(standings.size, at => at)
  spec unsorted = order
  prove every i in 0..standings.size { unsorted[i] == i }
  prove is_strict_weak_order(order, (a, b) => standings[a] < standings[b])
  order.sort_with((a, b) => standings[a] < standings[b])
  prove is_permutation(order, unsorted)
  prove every later in 0..order.size {
    every earlier in 0..later { order[earlier] != order[later] }
  }

  order
}

fn Ranking.standing(self, paper: Paper) -> Standing {
  Standing {
    pin_score: @pin_score(paper),
    preference_scores: @policy.preferences.map(preference => score(paper, @policy, preference)),
    id: paper.id,
  }
}

proof fn standing_follows_policy(a: Paper, b: Paper, ranking: Ranking) {
  claim (ranking.standing(a) <= ranking.standing(b)) == outranks(a, b, ranking.policy)
}

pub proof fn only_one_outranks(a: Paper, b: Paper, policy: Policy) {
  claim if outranks(a, b, policy) and outranks(b, a, policy) { a.id == b.id }

  standing_follows_policy(a, b, Ranking.under(policy))
  standing_follows_policy(b, a, Ranking.under(policy))
}

// Returns what puts `a` before `b`, or none if only their ids do.
pub fn Ranking.decider(self, a: Paper, b: Paper) -> Decider? {
  claim outranks(a, b, @policy) == wins_by(a, b, @policy, result)

  if @pin_score(a) != @pin_score(b) { return :pinned }
  as_decider(try deciding_preference(a, b, @policy))
}

// Returns the first preference that tells two papers apart, or none if only their ids do.
fn deciding_preference(a: Paper, b: Paper, policy: Policy) -> Preference? {
  claim is_preferred(a, b, policy) == wins_on_merit(a, b, policy, result)

  policy.preferences.first_where(each => score(a, policy, each) != score(b, policy, each))
}

fn Ranking.pin_score(self, paper: Paper) -> Int {
  if @pinned.has(paper.id) { 0 } else { 1 }
}

fn score(paper: Paper, policy: Policy, preference: Preference) -> Int {
  match preference {
    // The bits of positive floats are in the same order as they.
    :smallest_uncertainty => Int(rounded_uncertainty(paper).bits())
    :newest => -paper.year
    :best_status => policy.accepted_statuses.find(paper.status) else policy.accepted_statuses.size
    :most_data_sets => -Set.of(paper.data_sets).size
  }
}

// Keeps 12 significant digits, so that round-off from adding an uncertainty's parts doesn't settle
// a tie that the next preference should.
fn rounded_uncertainty(paper: Paper) -> F64 { to_12_digits(paper.total_uncertainty()) }
