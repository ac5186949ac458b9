// Averages the included measurements, and finds those that decide the band.
import ./agreement { Band, grade, scale_factor, scaled_uncertainty }
import ./fitting { Reading, Sample }
import ./papers { Paper }
import ./policies { BandLimits }
import ./problems { Problem }

pub type Value = F64 where it.is_finite(), "must be finite"
pub data Measurement { paper: Paper, value: Value }

pub data Average {
  value: F64,
  uncertainty: F64,
  scaled_uncertainty: F64,  // widened by the scale factor, if that's above 1
  chi_squared: F64,
  degrees_of_freedom: Size,
  scale_factor: F64?,  // This is none for a single result.
  band: Band,
  pivotal: List<Pivotal>,  // sorted by id
}

// An included result whose removal would change the band.
pub data Pivotal { id: Text, band_without: Band, scale_factor_without: F64? }

// Returns none if there's nothing to average.
pub fn summarize(take included: List<Measurement>, limits: BandLimits) -> Average? {
  if included.is_empty() { return none }

  // In a fixed order, even the round-off is the same however they were submitted.
  included.sort_by(measurement => measurement.paper.id[..])
  average_of(included, limits) catch error {
    match error {
      :impossible_correlations(at) => fail Problem.impossible_correlations(included[at].paper.id)
      :overflow => fail Problem.overflow
    }
  }
}

fn average_of(included: [Measurement], limits: BandLimits) -> Average {
  readings =
    included.map(each => Reading { value: each.value, uncertainty: each.paper.total_uncertainty() })
  sample = Sample.new(readings, (a, b) => {
    included[a].paper.correlation_with(included[b].paper) else 0.0
  })

  fit = sample.fit()
  widened = scaled_uncertainty(fit)
  if not widened.is_finite() { fail fitting.FitError.overflow }
  band = grade(scale_factor(fit), limits)
  Average {
    value: fit.value,
    uncertainty: fit.uncertainty,
    scaled_uncertainty: widened,
    chi_squared: fit.chi_squared,
    degrees_of_freedom: fit.count - 1,
    scale_factor: scale_factor(fit),
    band,
    pivotal: find_pivotal(included, sample, band, limits),
  }
}

fn find_pivotal(
  included: [Measurement],
  sample: Sample,
  band: Band,
  limits: BandLimits,
) -> List<Pivotal> {
  // A lone result is ungraded, and so is what's left without it.
  if included.size == 1 { return [] }

  var pivotal = List<Pivotal>()
  for at, measurement in included {
    scale_factor_without = scale_factor(sample.fit(without: at))
    band_without = grade(scale_factor_without, limits)
    if band_without != band {
      pivotal.push(Pivotal { id: measurement.paper.id, band_without, scale_factor_without })
    }
  }

  pivotal
}
