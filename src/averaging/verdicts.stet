// Whether a measurement enters the average, and if not, why.
import ./papers { Name, Status }
import ./policies { Preference }

pub type Verdict = included | excluded(Reason)

pub type Reason =
  | status_not_accepted(status: Status)
  | assumption_not_accepted(assumption: Name)
  | no_uncertainty
  | no_data_set
  | superseded(successor: Text)
  | overlaps(Overlap)

pub data Overlap {
  winner: Name,  // the id of an included measurement
  data_set: Name,
  decided_by: Decider?,  // This is none if the preferences tied, and the ids decided.
}

// What settled an overlap: that only the winner is pinned, or else one of the preferences.
pub type Decider = pinned | smallest_uncertainty | newest | best_status | most_data_sets

pub table as_decider(preference: Preference) -> Decider {
  :smallest_uncertainty => :smallest_uncertainty
  :newest               => :newest
  :best_status          => :best_status
  :most_data_sets       => :most_data_sets
}

test "a preference decides under its own name" {
  preference = each(Preference.all)
  expect as_decider(preference).name == preference.name
}
