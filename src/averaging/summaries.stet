// Averages the included measurements, and grades their agreement.
import ./agreement { Band, grade, scale_factor, scaled_uncertainty }
import ./fitting { Fit, Reading, Sample }
import ./papers { Paper }
import ./pivots { Pivotal }
import ./policies { BandLimits }
import ./problems { Problem }

pub type Value = F64 where it.is_finite(), "must be finite"
pub data Measurement { paper: Paper, value: Value }

pub data Average {
  value: F64,
  uncertainty: F64,
  scaled_uncertainty: F64,  // widened by the scale factor, if that's above 1
  chi_squared: F64,
  degrees_of_freedom: Size,
  scale_factor: F64?,  // This is none for a single result.
  band: Band,
  pivotal: List<Pivotal>,  // sorted by id
}

pub fn papers_of(measurements: [Measurement]) -> List<Paper> {
  claim result.size == measurements.size
  claim every at, paper in result { identical(paper, measurements[at].paper) }

  measurements.map(measurement => measurement.paper)
}

// The measurements that `is_included` marks.
pub spec fn marked(measurements: [Measurement], is_included: [Bool]) -> [read Measurement] {
  claim result.size <= measurements.size

  last = measurements.size - 1
  if last < 0 { return [] }
  before = marked(measurements[..last], is_included)
  if last < is_included.size and is_included[last] { before + [measurements[last]] } else { before }
}

pub fn gather_included(measurements: [Measurement], is_included: [Bool]) -> List<read Measurement> {
  from measurements
  proved require is_included.size == measurements.size
  claim identical(result, marked(measurements, is_included))

  var included = List<read Measurement>()
  for at, measurement in measurements {
    invariant identical(included, marked(measurements[..at], is_included))

    if is_included[at] { included.push(measurement) }
  }

  included
}

// The average gives this fit's numbers, and the band that the limits give its scale factor.
spec fn reports_fit(average: Average, fit: Fit, limits: BandLimits) -> Bool {
  identical(average.value, fit.value)
    and identical(average.uncertainty, fit.uncertainty)
    and identical(average.scaled_uncertainty, scaled_uncertainty(fit))
    and identical(average.chi_squared, fit.chi_squared)
    and average.degrees_of_freedom == fit.count - 1
    and identical(average.scale_factor, scale_factor(fit))
    and average.band == grade(average.scale_factor, limits)
}

pub spec fn is_summary_of(
  summary: Average?,
  included: [read Measurement],
  limits: BandLimits,
) -> Bool {
  opaque
  average = summary else return included.size == 0
  included.size > 0
    and sample_of(by_id(included)) returns sample
    and sample.fit() returns fit
    and reports_fit(average, fit, limits)
}

spec fn are_correlated(a: Paper, b: Paper) -> Bool {
  a.correlation_with(b) is some(coefficient) and coefficient != 0.0
}

// A float can't hold a reading's uncertainty, the sample's fit or its scaled uncertainty.
spec fn overflows(sample: Sample) -> Bool {
  if sample.fit() returns fit { not scaled_uncertainty(fit).is_finite() } else { true }
}

// Whether `problem` has grounds in these measurements' numbers.
pub spec fn prevents_average(problem: Problem, included: [read Measurement]) -> Bool {
  opaque
  match problem {
    :impossible_correlations(id) => any a in included {
      a.paper.id == id and any b in included { are_correlated(a.paper, b.paper) }
    }
    :overflow =>
      included.size > 0 and sample_of(by_id(included)) returns sample and overflows(sample)
    else => false
  }
}

// Returns none if there's nothing to average. It leaves `pivotal` empty, since that depends on the
// excluded measurements too.
pub fn summarize(take included: List<read Measurement>, limits: BandLimits) -> Average? {
  claim if succeeds { is_summary_of(result, old included, limits) }
  claim if fails problem { prevents_average(problem, old included) }
  claim if succeeds {
    match result {
      none => (old included).size == 0
      some(average) => average.degrees_of_freedom == (old included).size - 1
        and average.band == grade(average.scale_factor, limits)
        and (average.band is :ungraded) == ((old included).size == 1)
        and average.value.is_finite()
        and average.scaled_uncertainty.is_finite()
    }
  }

  // No uncertainty that overflowed is averaged, and no average is passed off as exact.
  claim if succeeds and result is some(average) {
    average.uncertainty > 0.0
      and every each in old included { each.paper.total_uncertainty().is_finite() }
  }

  if included.is_empty() { return none }
  sorted = by_id(included)
  average_of(sorted, limits) catch error {
    match error {
      :impossible_correlations(at) => fail Problem.impossible_correlations(sorted[at].paper.id)
      :overflow => fail Problem.overflow
    }
  }
}

// In a fixed order, even the round-off is the same however they were submitted.
fn by_id(take measurements: List<read Measurement>) -> List<read Measurement> {
  claim is_permutation(result, old measurements) and result.size == (old measurements).size

  measurements.sort_by(measurement => measurement.paper.id[..])
  measurements
}

fn sample_of(included: [read Measurement]) -> Sample {
  require included.size > 0
  claim if succeeds {
    result.readings.size == included.size and every at, reading in result.readings {
      identical(reading.value, F64(included[at].value))
        and identical(reading.uncertainty, included[at].paper.total_uncertainty())
    }
  }

  claim if fails error {
    error is :impossible_correlations(at)
      and at < included.size
      and any other in included { are_correlated(included[at].paper, other.paper) }
  }

  correlated = correlated_ids(included)
  readings = included.map(each => Reading {
    value: each.value,
    uncertainty: each.paper.total_uncertainty(),
    is_independent: not correlated.has(each.paper.id),
  })

  Sample.new(readings, (a, b) => included[a].paper.correlation_with(included[b].paper) else 0.0)
}

// The ids on either side of each correlation that isn't 0.
fn correlated_ids(included: [read Measurement]) -> Set<Text> {
  var ids = Set<Text>()
  for each in included {
    for other, coefficient in each.paper.correlations {
      if coefficient != 0.0 {
        ids.add(each.paper.id)
        ids.add(other)
      }
    }
  }

  ids
}

fn average_of(included: [read Measurement], limits: BandLimits) -> Average {
  claim if fails :overflow { sample_of(included) returns sample and overflows(sample) }
  claim if succeeds {
    sample_of(included) returns sample
      and sample.fit() returns fit
      and reports_fit(result, fit, limits)
      and result.scaled_uncertainty.is_finite()
      and every each in included { each.paper.total_uncertainty().is_finite() }
  }

  sample = sample_of(included)
  fit = sample.fit()
  widened = scaled_uncertainty(fit)
  if not widened.is_finite() { fail fitting.FitError.overflow }
  Average {
    value: fit.value,
    uncertainty: fit.uncertainty,
    scaled_uncertainty: widened,
    chi_squared: fit.chi_squared,
    degrees_of_freedom: fit.count - 1,
    scale_factor: scale_factor(fit),
    band: grade(scale_factor(fit), limits),
    pivotal: [],
  }
}
