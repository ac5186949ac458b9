// Orders papers by the policy: the pinned ones come first, and then its preferences decide.
import ./papers { Paper, to_12_digits }
import ./policies { Policy, Preference }
import ./verdicts { Decider, as_decider }

pub spec fn is_better_by(preference: Preference, a: Paper, b: Paper, policy: Policy) -> Bool {
  match preference {
    :smallest_uncertainty => rounded_uncertainty(a) < rounded_uncertainty(b)
    :newest => a.year > b.year
    :best_status => any at, status in policy.accepted_statuses {
      status == a.status and every i in 0..=at { policy.accepted_statuses[i] != b.status }
    }
    :most_data_sets => Set.of(a.data_sets).size > Set.of(b.data_sets).size
  }
}

pub spec fn ties_on(preference: Preference, a: Paper, b: Paper, policy: Policy) -> Bool {
  not is_better_by(preference, a, b, policy) and not is_better_by(preference, b, a, policy)
}

// `a` is better by the first preference that tells the two apart, which is `decided_by`. If none
// does, its id comes first.
spec fn wins_on_merit(a: Paper, b: Paper, policy: Policy, decided_by: Preference?) -> Bool {
  opaque
  match decided_by {
    some(decider) => any at, preference in policy.preferences {
      preference == decider
        and is_better_by(preference, a, b, policy)
        and every earlier in 0..at { ties_on(policy.preferences[earlier], a, b, policy) }
    }
    none => a.id <= b.id
      and every preference in policy.preferences { ties_on(preference, a, b, policy) }
  }
}

// The preferences put `a` before `b`, or they have the same merits and the same id.
spec fn is_preferred(a: Paper, b: Paper, policy: Policy) -> Bool {
  opaque
  wins_on_merit(a, b, policy, none)
    or any decider in policy.preferences { wins_on_merit(a, b, policy, decider) }
}

spec fn is_pinned(paper: Paper, policy: Policy) -> Bool { policy.pinned.has(paper.id) }

pub spec fn are_pins_of(pins: Set<Text>, policy: Policy) -> Bool {
  every id: Text { pins.has(id) == policy.pinned.has(id) }
}

// If only one of the two is pinned, that decides. Otherwise their merits do.
pub spec fn wins_by(a: Paper, b: Paper, policy: Policy, decided_by: Decider?) -> Bool {
  opaque
  if is_pinned(a, policy) != is_pinned(b, policy) {
    return is_pinned(a, policy) and decided_by is some(:pinned)
  }

  match decided_by {
    some(:pinned) => false
    some(:smallest_uncertainty) => wins_on_merit(a, b, policy, :smallest_uncertainty)
    some(:newest) => wins_on_merit(a, b, policy, :newest)
    some(:best_status) => wins_on_merit(a, b, policy, :best_status)
    some(:most_data_sets) => wins_on_merit(a, b, policy, :most_data_sets)
    none => wins_on_merit(a, b, policy, none)
  }
}

// The policy puts `a` before `b`, or they have the same merits and the same id.
pub spec fn outranks(a: Paper, b: Paper, policy: Policy) -> Bool {
  opaque
  if is_pinned(a, policy) != is_pinned(b, policy) { return is_pinned(a, policy) }
  is_preferred(a, b, policy)
}

// The papers at these positions are in the policy's order, and no position is repeated.
pub spec fn is_ranked(papers: [Paper], order: [Size], policy: Policy) -> Bool {
  (every at in order { at < papers.size }) and every later in 0..order.size {
    every earlier in 0..later {
      order[earlier] != order[later]
        and outranks(papers[order[earlier]], papers[order[later]], policy)
    }
  }
}

// Returns the papers' positions.
pub fn best_first(papers: [Paper], policy: Policy) -> List<Size> {
  claim is_ranked(papers, result, policy)
  claim every at in 0..papers.size { result.has(at) }

  pins = Set.of(policy.pinned)
  order = lowest_first(papers.map(paper => (not pins.has(paper.id), standing(paper, policy))))
  prove every later in 0..order.size {
    every earlier in 0..later {
      outranks(papers[order[earlier]], papers[order[later]], policy)
    }
  } by {
    standing_follows_preferences(papers[order[earlier]], papers[order[later]], policy)
  }

  order
}

// Each standing comes after whether its paper is unpinned, and false sorts first.
fn lowest_first(standings: [(Bool, Standing)]) -> List<Size> {
  claim every at in result { at < standings.size }
  claim every at in 0..standings.size { result.has(at) }
  claim every later in 0..result.size {
    every earlier in 0..later {
      result[earlier] != result[later] and standings[result[earlier]] <= standings[result[later]]
    }
  }

  var order = List<Size>.filled_by(standings.size, at => at)
  spec unsorted = order
  prove every i in 0..standings.size { unsorted[i] == i }
  prove is_strict_weak_order(order, (a, b) => standings[a] < standings[b])
  order.sort_with((a, b) => standings[a] < standings[b])
  prove is_permutation(order, unsorted)
  prove every later in 0..order.size {
    every earlier in 0..later { order[earlier] != order[later] }
  }

  order
}

// A sort key, in which the lower one wins: a paper's score under each preference, and then its id
// to break a tie.
type Standing = (List<Int>, Text)

fn standing(paper: Paper, policy: Policy) -> Standing {
  (policy.preferences.map(preference => score(paper, policy, preference)), paper.id)
}

proof fn standing_follows_preferences(a: Paper, b: Paper, policy: Policy) {
  claim (standing(a, policy) <= standing(b, policy)) == is_preferred(a, b, policy)
}

pub proof fn only_one_outranks(a: Paper, b: Paper, policy: Policy) {
  claim if outranks(a, b, policy) and outranks(b, a, policy) { a.id == b.id }

  standing_follows_preferences(a, b, policy)
  standing_follows_preferences(b, a, policy)
}

// Returns what puts `a` before `b`, or none if only their ids do.
pub fn find_decider(a: Paper, b: Paper, policy: Policy, pins: Set<Text>) -> Decider? {
  proved require are_pins_of(pins, policy)
  claim outranks(a, b, policy) == wins_by(a, b, policy, result)

  if pins.has(a.id) != pins.has(b.id) { return :pinned }
  as_decider(try deciding_preference(a, b, policy))
}

// Returns the first preference that tells two papers apart, or none if only their ids do.
fn deciding_preference(a: Paper, b: Paper, policy: Policy) -> Preference? {
  claim is_preferred(a, b, policy) == wins_on_merit(a, b, policy, result)

  policy.preferences.first_where(each => score(a, policy, each) != score(b, policy, each))
}

fn score(paper: Paper, policy: Policy, preference: Preference) -> Int {
  match preference {
    // The bits of positive floats are in the same order as they.
    :smallest_uncertainty => Int(rounded_uncertainty(paper).bits())
    :newest => -paper.year
    :best_status => policy.accepted_statuses.find(paper.status) else policy.accepted_statuses.size
    :most_data_sets => -Set.of(paper.data_sets).size
  }
}

// Keeps 12 significant digits, so that round-off from adding an uncertainty's parts doesn't settle
// a tie that the next preference should.
fn rounded_uncertainty(paper: Paper) -> F64 { to_12_digits(paper.total_uncertainty()) }
