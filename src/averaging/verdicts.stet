// Whether a measurement enters the average, and if not, why.
import ./papers { Name, Status }
import ./policies { Preference }

pub type Verdict = included | excluded(Reason)

pub type Reason =
  | status_not_accepted(status: Status)
  | assumption_not_accepted(assumption: Name)
  | no_uncertainty
  | no_data_set
  | superseded(successor: Text)
  | overlaps(Overlap)

pub data Overlap {
  winner: Name,  // the id of an included measurement
  data_set: Name,
  decided_by: Preference?,  // This is none if the preferences tied, and the ids decided.
}
