// What each result and each source contributes to an average.
import ./correlations { sample_of, supplied_sample }
import ./estimates { Estimate, by_id }
import ./papers { Name }
import ./sources { carries, own_fraction, sources_of }

// The parts of the uncertainty are unscaled, and add up to it in quadrature.
pub data Breakdown {
  weights: List<Weight>,      // one for each included result, sorted by id
  sources: List<SourcePart>,  // those that an included result carries, sorted by name
  unshared_uncertainty: F64,  // from the own uncertainties and their correlations
}

// What a value is multiplied by in the average. A strong correlation can make it negative.
pub data Weight { id: Text, weight: F64 }

// The weight to the three places that are reported. Round-off is dropped first, or equal weights of
// 0.0625 would show as both 0.062 and 0.063.
pub fn Weight.rounded(self) -> F64 { (@weight * 1000.0).round_to(6).round() / 1000.0 }

pub data SourcePart {
  name: Name,
  uncertainty: F64,
  results: List<Text>,  // the sorted ids of the included results that carry it
}

// It has as many weights as results, with one for each, and a source only lists its carriers.
pub spec fn is_breakdown_of(breakdown: Breakdown, included: [Estimate]) -> Bool {
  opaque
  breakdown.weights.size == included.size
    and (every each in included {
      any weight in breakdown.weights { weight.id == each.paper.id }
    })
    and every source in breakdown.sources {
      source.results.size > 0 and every id in source.results {
        any each in included { each.paper.id == id and carries(each.paper, source.name) }
      }
    }
}

// Breaks down the average that `summarize` gave these results, which has this `uncertainty`.
pub fn break_down(take included: List<Estimate>, uncertainty: F64) -> Breakdown {
  claim is_breakdown_of(result, old included)

  results = by_id(included)
  (sample, supplied) = (sample_of(results), supplied_sample(results)) catch _ {
    panic("results that were averaged have possible correlations")
  }

  influences = sample.influences()
  own_moves =
    List.filled_by(results.size, at => influences[at].leverage * own_fraction(results[at]))
  Breakdown {
    weights: List.filled_by(results.size, at => Weight {
      id: results[at].paper.id,
      weight: influences[at].weight,
    }),
    sources: sources_of(results).map(source => SourcePart {
      name: source.name,
      uncertainty: part_of(
        uncertainty,
        source.carriers.sum(carrier => influences[carrier.at].leverage * carrier.fraction),
      ),
      results: source.carriers.map(carrier => Text(results[carrier.at].paper.id)),
    }),
    unshared_uncertainty: part_of(uncertainty, supplied.uncertainty_of_sum(own_moves)),
  }
}

// The ids whose weights are reported as below -1.000, or none if there aren't any.
pub fn large_negative_weights(breakdown: Breakdown) -> List<Text>? {
  claim is_caution_for(result, breakdown)

  ids = breakdown.weights.filter(each => each.rounded() < -1.0).map(each => each.id)
  if ids.is_empty() { none } else { ids }
}

pub spec fn is_caution_for(caution: List<Text>?, breakdown: Breakdown) -> Bool {
  opaque
  ids = caution else return every each in breakdown.weights { not (each.rounded() < -1.0) }
  ids.size > 0
    and (every each in breakdown.weights {
      if each.rounded() < -1.0 { ids.has(each.id) }
    })
    and every id in ids {
      any each in breakdown.weights { each.id == id and each.rounded() < -1.0 }
    }
}

// Only round-off takes a fraction past 1, and a part that's larger than the whole could overflow.
fn part_of(uncertainty: F64, fraction: F64) -> F64 { uncertainty * min(fraction.abs(), 1.0) }
