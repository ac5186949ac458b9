// The reviewer's inclusion policy.
import ./papers { Name, Status }

// These are listed from the best to the worst.
pub type AcceptedStatuses = List<Status> where not it.has(:retracted), "can't include retracted"

pub type Preference = smallest_uncertainty | newest | best_status | most_data_sets

pub data Policy {
  accepted_statuses: AcceptedStatuses,
  accepted_assumptions: List<Name> = [],
  preferences: List<Preference>,  // Each one only settles what those before it leave tied.
  band_limits: BandLimits = BandLimits {},
  pinned: List<Text> = [],  // the ids of results that come before all others in an overlap
}

// The largest scale factor that each band takes.
pub data BandLimits { consistent: F64 = 1.0, strained: F64 = 2.0 }
  where 0.0 < consistent <= strained, "must have 0 < consistent <= strained"
