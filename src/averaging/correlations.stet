// Turns the included results into a sample to fit, with the correlations that their supplied
// coefficients and their shared sources give them.
import ./estimates { Estimate }
import ./fitting { FitError, Reading, Sample }
import ./papers { Paper }
import ./sources { Sharing, share_a_source }

spec fn are_correlated(a: Paper, b: Paper) -> Bool {
  a.correlation_with(b) is some(coefficient) and coefficient != 0.0
}

pub spec fn is_correlated_in(id: Str, included: [Estimate]) -> Bool {
  any i, a in included {
    a.paper.id == id and any j, b in included {
      are_correlated(a.paper, b.paper) or (i != j and share_a_source(a.paper, b.paper))
    }
  }
}

spec fn are_readings_of(readings: [Reading], included: [Estimate]) -> Bool {
  readings.size == included.size and every at, reading in readings {
    identical(reading.value, F64(included[at].value))
      and identical(reading.remainder, included[at].remainder)
      and identical(reading.uncertainty, included[at].paper.total_uncertainty())
  }
}

// Fails at the first result where the supplied coefficients alone, or the combined correlations,
// are impossible.
pub fn sample_of(included: [Estimate]) -> Sample {
  require included.size > 0
  claim if succeeds { are_readings_of(result.readings, included) }
  claim if fails error {
    error is :impossible_correlations(at)
      and at < included.size
      and is_correlated_in(included[at].paper.id, included)
  }

  if not included.any(each => each.paper.carries_a_source()) { return supplied_sample(included) }
  _ = supplied_sample(included) catch :impossible_correlations(at) {
    _ = combined_sample(included[..at])  // This may fail at an earlier result.
    fail FitError.impossible_correlations(at)
  }

  combined_sample(included)
}

// The sample whose correlations are the supplied coefficients alone.
pub fn supplied_sample(included: [Estimate]) -> Sample {
  require included.size > 0
  claim if succeeds { are_readings_of(result.readings, included) }
  claim if fails error {
    error is :impossible_correlations(at)
      and at < included.size
      and any other in included { are_correlated(included[at].paper, other.paper) }
  }

  Sample.new(readings_of(included), (a, b) => coefficient_between(included[a], included[b]))
}

fn combined_sample(included: [Estimate]) -> Sample {
  require included.size > 0
  claim if succeeds { are_readings_of(result.readings, included) }
  claim if fails error {
    error is :impossible_correlations(at)
      and at < included.size
      and is_correlated_in(included[at].paper.id, included)
  }

  sharing = Sharing.among(included)
  var readings = readings_of(included)
  for at, edit reading in readings {
    if sharing.links_to_earlier(at) { reading.is_independent = false }
  }

  Sample.new(
    readings,
    (a, b) => sharing.combined(a, b, coefficient_between(included[a], included[b])),
  )
}

fn coefficient_between(a: Estimate, b: Estimate) -> F64 {
  a.paper.correlation_with(b.paper) else 0.0
}

// Marks a reading as independent if no supplied coefficient says otherwise.
fn readings_of(included: [Estimate]) -> List<Reading> {
  claim are_readings_of(result, included)

  correlated = correlated_ids(included)
  included.map(each => Reading {
    value: each.value,
    remainder: each.remainder,
    uncertainty: each.uncertainty,
    is_independent: not correlated.has(each.paper.id),
  })
}

// The ids on either side of each correlation that isn't 0.
fn correlated_ids(included: [Estimate]) -> Set<Text> {
  var ids = Set<Text>()
  for each in included {
    for other, coefficient in each.paper.correlations {
      if coefficient != 0.0 {
        ids.add(each.paper.id)
        ids.add(other)
      }
    }
  }

  ids
}
