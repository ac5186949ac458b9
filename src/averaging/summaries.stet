// Averages the included measurements, and finds those that decide the band.
import ./agreement { Band, grade, scale_factor, scaled_uncertainty }
import ./fitting { Fit, Reading, Sample }
import ./papers { Paper }
import ./policies { BandLimits }
import ./problems { Problem }

pub type Value = F64 where it.is_finite(), "must be finite"
pub data Measurement { paper: Paper, value: Value }

pub data Average {
  value: F64,
  uncertainty: F64,
  scaled_uncertainty: F64,  // widened by the scale factor, if that's above 1
  chi_squared: F64,
  degrees_of_freedom: Size,
  scale_factor: F64?,  // This is none for a single result.
  band: Band,
  pivotal: List<Pivotal>,  // sorted by id
}

// An included result whose removal would change the band.
pub data Pivotal { id: Text, band_without: Band, scale_factor_without: F64? }

// The average gives this fit's numbers, and the band that the limits give its scale factor.
spec fn reports_fit(average: Average, fit: Fit, limits: BandLimits) -> Bool {
  identical(average.value, fit.value)
    and identical(average.uncertainty, fit.uncertainty)
    and identical(average.scaled_uncertainty, scaled_uncertainty(fit))
    and identical(average.chi_squared, fit.chi_squared)
    and average.degrees_of_freedom == fit.count - 1
    and identical(average.scale_factor, scale_factor(fit))
    and average.band == grade(average.scale_factor, limits)
}

// `pivotal` gives the scale factor and the band of the sample without the reading `at`.
spec fn is_without(pivotal: Pivotal, sample: Sample, at: Size, limits: BandLimits) -> Bool {
  at < sample.readings.size
    and sample.readings.size > 1
    and sample.fit(without: at) returns rest
    and identical(pivotal.scale_factor_without, scale_factor(rest))
    and pivotal.band_without == grade(pivotal.scale_factor_without, limits)
}

// The sample has this band without the reading `at`.
spec fn keeps_band(band: Band, sample: Sample, at: Size, limits: BandLimits) -> Bool {
  if sample.readings.size == 1 { return band is :ungraded }
  at < sample.readings.size
    and sample.fit(without: at) returns rest
    and grade(scale_factor(rest), limits) == band
}

// A result is named exactly when the band is different without it.
spec fn names_pivotal(
  pivotal: [Pivotal],
  included: [read Measurement],
  sample: Sample,
  band: Band,
  limits: BandLimits,
) -> Bool {
  (every named in pivotal {
    named.band_without != band and any at, measurement in included {
      named.id == measurement.paper.id and is_without(named, sample, at, limits)
    }
  })
    and every at, measurement in included {
      keeps_band(band, sample, at, limits) or any named in pivotal {
        named.id == measurement.paper.id and is_without(named, sample, at, limits)
      }
    }
}

pub spec fn is_summary_of(
  summary: Average?,
  included: [read Measurement],
  limits: BandLimits,
) -> Bool {
  opaque
  average = summary else return included.size == 0
  included.size > 0
    and sample_of(by_id(included)) returns sample
    and sample.fit() returns fit
    and reports_fit(average, fit, limits)
    and names_pivotal(average.pivotal, by_id(included), sample, average.band, limits)
}

spec fn are_correlated(a: Paper, b: Paper) -> Bool {
  a.correlation_with(b) is some(coefficient) and coefficient != 0.0
}

// A float can't hold a reading's uncertainty, the sample's fit, its scaled uncertainty, or its fit
// without some reading.
spec fn overflows(sample: Sample) -> Bool {
  (if sample.fit() returns fit { not scaled_uncertainty(fit).is_finite() } else { true })
    or (sample.readings.size > 1
      and any at in 0..sample.readings.size { sample.fit(without: at) fails })
}

// Whether `problem` has grounds in these measurements' numbers.
pub spec fn prevents_average(problem: Problem, included: [read Measurement]) -> Bool {
  opaque
  match problem {
    :impossible_correlations(id) => any a in included {
      a.paper.id == id and any b in included { are_correlated(a.paper, b.paper) }
    }
    :overflow =>
      included.size > 0 and sample_of(by_id(included)) returns sample and overflows(sample)
    else => false
  }
}

// Returns none if there's nothing to average.
pub fn summarize(take included: List<read Measurement>, limits: BandLimits) -> Average? {
  claim if succeeds { is_summary_of(result, old included, limits) }
  claim if fails problem { prevents_average(problem, old included) }
  claim if succeeds {
    match result {
      none => (old included).size == 0
      some(average) => average.degrees_of_freedom == (old included).size - 1
        and average.band == grade(average.scale_factor, limits)
        and (average.band is :ungraded) == ((old included).size == 1)
        and average.value.is_finite()
        and average.scaled_uncertainty.is_finite()
    }
  }

  // No uncertainty that overflowed is averaged, and no average is passed off as exact.
  claim if succeeds and result is some(average) {
    average.uncertainty > 0.0
      and every each in old included { each.paper.total_uncertainty().is_finite() }
  }

  if included.is_empty() { return none }
  sorted = by_id(included)
  average_of(sorted, limits) catch error {
    match error {
      :impossible_correlations(at) => fail Problem.impossible_correlations(sorted[at].paper.id)
      :overflow => fail Problem.overflow
    }
  }
}

// In a fixed order, even the round-off is the same however they were submitted.
fn by_id(take measurements: List<read Measurement>) -> List<read Measurement> {
  claim is_permutation(result, old measurements) and result.size == (old measurements).size

  measurements.sort_by(measurement => measurement.paper.id[..])
  measurements
}

fn sample_of(included: [read Measurement]) -> Sample {
  require included.size > 0
  claim if succeeds {
    result.readings.size == included.size and every at, reading in result.readings {
      identical(reading.value, F64(included[at].value))
        and identical(reading.uncertainty, included[at].paper.total_uncertainty())
    }
  }

  claim if fails error {
    error is :impossible_correlations(at)
      and at < included.size
      and any other in included { are_correlated(included[at].paper, other.paper) }
  }

  correlated = correlated_ids(included)
  readings = included.map(each => Reading {
    value: each.value,
    uncertainty: each.paper.total_uncertainty(),
    is_independent: not correlated.has(each.paper.id),
  })

  Sample.new(readings, (a, b) => included[a].paper.correlation_with(included[b].paper) else 0.0)
}

// The ids on either side of each correlation that isn't 0.
fn correlated_ids(included: [read Measurement]) -> Set<Text> {
  var ids = Set<Text>()
  for each in included {
    for other, coefficient in each.paper.correlations {
      if coefficient != 0.0 {
        ids.add(each.paper.id)
        ids.add(other)
      }
    }
  }

  ids
}

fn average_of(included: [read Measurement], limits: BandLimits) -> Average {
  claim if fails :overflow { sample_of(included) returns sample and overflows(sample) }
  claim if succeeds {
    sample_of(included) returns sample
      and sample.fit() returns fit
      and reports_fit(result, fit, limits)
      and result.scaled_uncertainty.is_finite()
      and names_pivotal(result.pivotal, included, sample, result.band, limits)
      and every each in included { each.paper.total_uncertainty().is_finite() }
  }

  sample = sample_of(included)
  fit = sample.fit()
  widened = scaled_uncertainty(fit)
  if not widened.is_finite() { fail fitting.FitError.overflow }
  band = grade(scale_factor(fit), limits)
  Average {
    value: fit.value,
    uncertainty: fit.uncertainty,
    scaled_uncertainty: widened,
    chi_squared: fit.chi_squared,
    degrees_of_freedom: fit.count - 1,
    scale_factor: scale_factor(fit),
    band,
    pivotal: find_pivotal(included, sample, band, limits),
  }
}

fn find_pivotal(
  included: [read Measurement],
  sample: Sample,
  band: Band,
  limits: BandLimits,
) -> List<Pivotal> {
  proved require sample.readings.size == included.size
  proved require if included.size == 1 { band is :ungraded }
  claim if succeeds { names_pivotal(result, included, sample, band, limits) }
  claim if fails error { error is :overflow and overflows(sample) }

  // A lone result is ungraded, and so is what's left without it.
  if included.size == 1 { return [] }

  var pivotal = List<Pivotal>()
  for at, measurement in included {
    invariant names_pivotal(pivotal, included[..at], sample, band, limits)

    scale_factor_without = scale_factor(sample.fit(without: at))
    band_without = grade(scale_factor_without, limits)
    if band_without != band {
      pivotal.push(Pivotal { id: measurement.paper.id, band_without, scale_factor_without })
    }
  }

  pivotal
}
