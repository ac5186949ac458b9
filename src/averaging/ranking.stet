// Orders papers by the policy's preferences.
import printf
import ./papers { Paper }
import ./policies { Policy, Preference }

// Returns a sort key, in which the lower one wins: the paper's score under each preference, at a
// fixed width, and then its id to break a tie.
pub fn standing(paper: Paper, policy: Policy) -> Text {
  scores = policy.preferences.map(preference => score(paper, policy, preference).sort_key())
  scores.join("") + paper.id
}

// Returns the first preference that tells two papers apart, or none if only their ids do.
pub fn deciding_preference(a: Paper, b: Paper, policy: Policy) -> Preference? {
  policy.preferences.first_where(each => score(a, policy, each) != score(b, policy, each))
}

fn score(paper: Paper, policy: Policy, preference: Preference) -> Int {
  match preference {
    :smallest_uncertainty => magnitude_score(paper.total_uncertainty())
    :newest => -paper.year
    :best_status => policy.accepted_statuses.find(paper.status) else policy.accepted_statuses.size
    :most_data_sets => -Set.of(paper.data_sets).size
  }
}

// Keeps 12 significant digits, so that round-off from adding an uncertainty's parts doesn't settle
// a tie that the next preference should. The bits of positive floats are in the same order as they.
fn magnitude_score(uncertainty: F64) -> Int {
  if not uncertainty.is_finite() { return Int.max_value() }
  rounded =
    printf.format_double(uncertainty, 'e', 11).to_float() else panic("a printed number reads back")
  Int(rounded.bits())
}
