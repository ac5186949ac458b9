// Prepares the measurements for averaging, and picks out the included ones.
import ./digits { is_too_precise, remainder_of }
import ./measurements { Measurement, Value }
import ./papers { Paper }

// A measurement, with what's worked out once for the many averages that it enters.
pub type Estimate {
  pub readonly paper: read Paper,
  pub readonly value: Value,
  pub readonly uncertainty: F64,
  pub readonly is_too_precise: Bool,
  pub readonly remainder: F64,
}
  claim identical(@uncertainty, @paper.total_uncertainty())
  claim @is_too_precise == is_too_precise(@value, @uncertainty)
  claim identical(@remainder, remainder_of(@value))

pub fn estimates_of(measurements: [Measurement]) -> List<Estimate> {
  claim result.size == measurements.size
  claim every at, estimate in result {
    identical(estimate.paper, measurements[at].paper)
      and identical(estimate.value, measurements[at].value)
  }

  measurements.map(each => {
    uncertainty = each.paper.total_uncertainty()
    Estimate {
      paper: each.paper,
      value: each.value,
      uncertainty,
      is_too_precise: is_too_precise(each.value, uncertainty),
      remainder: remainder_of(each.value),
    }
  })
}

// The estimates that `is_included` marks.
pub spec fn marked(estimates: [Estimate], is_included: [Bool]) -> [Estimate] {
  claim result.size <= estimates.size

  last = estimates.size - 1
  if last < 0 { return [] }
  before = marked(estimates[..last], is_included)
  if last < is_included.size and is_included[last] { before + [estimates[last]] } else { before }
}

pub proof fn same_are_marked(a: [Estimate], b: [Estimate], is_included: [Bool]) {
  claim if a.size == b.size
      and a.size <= is_included.size
      and every at in 0..a.size { not is_included[at] or identical(a[at], b[at]) } {
    identical(marked(a, is_included), marked(b, is_included))
  }

  if a.size > 0 and b.size > 0 {
    same_are_marked(a[..a.size - 1], b[..b.size - 1], is_included)
  }
}

pub fn gather_included(estimates: [Estimate], is_included: [Bool]) -> List<Estimate> {
  from estimates
  proved require is_included.size == estimates.size
  claim identical(result, marked(estimates, is_included))

  var included = List<Estimate>()
  for at, estimate in estimates {
    invariant identical(included, marked(estimates[..at], is_included))

    if is_included[at] { included.push(estimate) }
  }

  included
}

// In a fixed order, even the round-off is the same however they were submitted.
pub fn by_id(take estimates: List<Estimate>) -> List<Estimate> {
  claim is_permutation(result, old estimates) and result.size == (old estimates).size

  estimates.sort_by(estimate => estimate.paper.id[..])
  estimates
}

pub fn ids_of(estimates: [Estimate]) -> List<Text> { estimates.map(each => Text(each.paper.id)) }
