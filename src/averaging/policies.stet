// The reviewer's inclusion policy.
import ./papers { Name, Status }

pub type AcceptedStatuses = List<Status> where not it.has(:retracted), "can't include retracted"

pub data Policy { accepted_statuses: AcceptedStatuses, accepted_assumptions: List<Name> = [] }
