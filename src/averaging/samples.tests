// Starting points that tests change a field or two of.
import ./papers { Paper }
import ./policies { Policy }

// A published paper that has a data set to itself.
pub fn paper(id: Str) -> Paper {
  Paper { id, year: 2020, status: :published, uncertainties: [1.0], data_sets: ["data of {id}"] }
}

pub fn published_only() -> Policy {
  Policy { accepted_statuses: [:published], preferences: [:smallest_uncertainty] }
}
