// Starting points that tests change a field or two of, and the average that they get.
import ./averaging {
  Average, BandLimits, Measurement, Name, Paper, Policy, Shift, Uncertainty, Value, review,
}

// A published paper that has a data set to itself.
pub fn paper(id: Str) -> Paper {
  Paper { id, year: 2020, status: :published, uncertainties: [1.0], data_sets: ["data of {id}"] }
}

// Such a paper's measurement. It carries any `sources`, and `also_uses` any further data sets.
pub fn measured(
  id: Str,
  value: Value,
  own_uncertainty: Uncertainty,
  take sources: List<(Name, Shift)> = [],
  also_uses: [Name] = [],
) -> Measurement {
  var measurement = Measurement { paper: paper(id), value }
  measurement.paper.uncertainties = [own_uncertainty]
  measurement.paper.shared_uncertainties = Map.of_pairs(sources)
  measurement.paper.data_sets.extend(also_uses)
  measurement
}

pub fn published_only() -> Policy {
  Policy { accepted_statuses: [:published], preferences: [:smallest_uncertainty] }
}

pub fn average(measurements: [Measurement], band_limits: BandLimits = BandLimits {}) -> Average {
  report = review(measurements, Policy { ..published_only(), band_limits })
  report.average else panic("something is included")
}
