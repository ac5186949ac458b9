// Starting points that tests change a field or two of.
import ./measurements { Measurement, Value }
import ./papers { Name, Paper, Shift, Uncertainty }
import ./policies { Policy }

// A published paper that has a data set to itself.
pub fn paper(id: Str) -> Paper {
  Paper { id, year: 2020, status: :published, uncertainties: [1.0], data_sets: ["data of {id}"] }
}

pub fn carrying(
  id: Str,
  value: Value,
  own: Uncertainty,
  take sizes: List<(Name, Shift)>,
) -> Measurement {
  Measurement {
    paper: Paper { ..paper(id), uncertainties: [own], shared_uncertainties: Map.of_pairs(sizes) },
    value,
  }
}

pub fn published_only() -> Policy {
  Policy { accepted_statuses: [:published], preferences: [:smallest_uncertainty] }
}
