// Averages the included measurements, and grades their agreement.
import ./agreement {
  Band, grade, is_within_cutoff, scale_factor, scaled_uncertainty, scatters_more,
}
import ./averages { Average }
import ./correlations { is_correlated_in, sample_of }
import ./estimates { Estimate, by_id, ids_of }
import ./fitting { Fit }
import ./policies { BandLimits }
import ./problems { Problem }

// Returns none if there's nothing to average. It leaves `pivotal` empty, since that depends on the
// excluded measurements too, and `large_negative_weights`, which a retraction has no use for.
pub fn summarize(take included: List<Estimate>, limits: BandLimits) -> Average? {
  claim if succeeds { is_summary_of(result, old included, limits) }
  claim if fails problem { prevents_average(problem, old included) }
  claim if succeeds {
    match result {
      none => (old included).size == 0
      some(average) => average.degrees_of_freedom
          == (average.graded_on?.size else (old included).size) - 1
        and average.band == grade(average.scale_factor, limits)
        and (average.band is :ungraded) == ((old included).size == 1)
        and average.value.is_finite()
        and average.scaled_uncertainty.is_finite()
    }
  }

  // No uncertainty that overflowed is averaged, and no average is passed off as exact.
  claim if succeeds and result is some(average) {
    average.uncertainty > 0.0
      and every each in old included { each.paper.total_uncertainty().is_finite() }
  }

  claim if succeeds {
    every each in old included { not each.is_too_precise }
  }

  if included.is_empty() { return none }
  too_precise = first_too_precise(included)
  average = average_of(by_id(included), limits)  // Its refusals come first.
  if too_precise is some(id) { fail Problem.too_precise(id) }
  average
}

// The value and its uncertainty come from all the results. Their agreement is graded on the precise
// ones alone if those scatter more, so that imprecise results don't dilute a disagreement.
fn average_of(included: [Estimate], limits: BandLimits) -> Average {
  claim if fails :overflow { overflows(included) }
  claim if fails :impossible_correlations(id) { is_correlated_in(id, included) }
  claim if succeeds {
    summarizes(result, included, limits)
      and result.scaled_uncertainty.is_finite()
      and every each in included { each.paper.total_uncertainty().is_finite() }
  }

  fit = fit_of(included)
  var graded = fit, graded_on: List<Text>? = none
  precise = within_cutoff(included, fit)
  if 2 <= precise.size < included.size {
    precise_fit = fit_of(precise)
    if scatters_more(precise_fit, fit) {
      graded = precise_fit
      graded_on = ids_of(precise)
    }
  }

  scale = scale_factor(graded)
  widened = scaled_uncertainty(fit.uncertainty, scale)
  if not widened.is_finite() { fail Problem.overflow }
  Average {
    value: fit.value,
    uncertainty: fit.uncertainty,
    scaled_uncertainty: widened,
    chi_squared: graded.chi_squared,
    degrees_of_freedom: graded.count - 1,
    scale_factor: scale,
    band: grade(scale, limits),
    graded_on,
    pivotal: [],
  }
}

fn fit_of(included: [Estimate]) -> Fit {
  require included.size > 0
  claim if succeeds {
    sample_of(included) returns sample and sample.fit() returns fit and identical(result, fit)
  }

  sample_of(included).fit() catch error {
    match error {
      :impossible_correlations(at) => fail Problem.impossible_correlations(included[at].paper.id)
      :overflow => fail Problem.overflow
    }
  }
}

fn within_cutoff(included: [Estimate], fit: Fit) -> List<Estimate> {
  included.filter(each => is_within_cutoff(each.uncertainty, fit))
}

fn first_too_precise(included: [Estimate]) -> Text? {
  claim match result {
    some(id) => is_first_too_precise(id, included)
    none => every each in included { not each.is_too_precise }
  }

  ids_of(included.filter(each => each.is_too_precise)).min()
}

// The average gives the value and the uncertainty of `fit`, and the agreement of `graded`.
spec fn reports_fits(average: Average, fit: Fit, graded: Fit, limits: BandLimits) -> Bool {
  identical(average.value, fit.value)
    and identical(average.uncertainty, fit.uncertainty)
    and identical(
      average.scaled_uncertainty,
      scaled_uncertainty(fit.uncertainty, average.scale_factor),
    )
    and identical(average.chi_squared, graded.chi_squared)
    and average.degrees_of_freedom == graded.count - 1
    and identical(average.scale_factor, scale_factor(graded))
    and average.band == grade(average.scale_factor, limits)
}

spec fn is_below(scale: F64?, other: F64?) -> Bool {
  scale is some(ours) and other is some(theirs) and ours < theirs
}

// It's graded on the precise results exactly when there are two or more, with a larger factor.
spec fn is_average_of(average: Average, fit: Fit, precise: [Estimate], limits: BandLimits) -> Bool {
  if precise.size >= 2
      and fit_of(precise) returns precise_fit
      and is_below(scale_factor(fit), scale_factor(precise_fit)) {
    reports_fits(average, fit, precise_fit, limits) and average.graded_on == ids_of(precise)
  } else {
    reports_fits(average, fit, fit, limits) and average.graded_on is none
  }
}

// The average's scale factor isn't below that of these results alone, if they have one.
spec fn covers_scatter(average: Average, results: [Estimate]) -> Bool {
  results.size < 2
    or (fit_of(results) returns fit and not is_below(average.scale_factor, scale_factor(fit)))
}

spec fn summarizes(average: Average, included: [Estimate], limits: BandLimits) -> Bool {
  included.size > 0
    and fit_of(included) returns fit
    and is_average_of(average, fit, within_cutoff(included, fit), limits)
    and covers_scatter(average, included)
    and covers_scatter(average, within_cutoff(included, fit))
}

pub spec fn is_summary_of(summary: Average?, included: [Estimate], limits: BandLimits) -> Bool {
  opaque
  average = summary else return included.size == 0
  summarizes(average, by_id(included), limits)
}

// A float can't hold a reading's uncertainty, or a number of their fit.
spec fn fit_overflows(included: [Estimate]) -> Bool {
  included.size > 0 and sample_of(included) returns sample and sample.fit() fails
}

// A float can't hold the fit of these results, or `fit`'s uncertainty once their factor scales it.
spec fn grading_overflows(results: [Estimate], fit: Fit) -> Bool {
  results.size >= 2
    and (fit_overflows(results)
      or (fit_of(results) returns graded
        and not scaled_uncertainty(fit.uncertainty, scale_factor(graded)).is_finite()))
}

spec fn overflows(included: [Estimate]) -> Bool {
  included.size > 0
    and (fit_overflows(included)
      or (fit_of(included) returns fit
        and (grading_overflows(included, fit)
          or grading_overflows(within_cutoff(included, fit), fit))))
}

spec fn is_first_too_precise(id: Str, included: [Estimate]) -> Bool {
  (any each in included { each.paper.id == id and each.is_too_precise })
    and every each in included {
      if each.is_too_precise { id <= each.paper.id }
    }
}

// Whether `problem` has grounds in these measurements' numbers.
pub spec fn prevents_average(problem: Problem, included: [Estimate]) -> Bool {
  opaque
  match problem {
    :impossible_correlations(id) => is_correlated_in(id, included)
    :overflow => overflows(by_id(included))
    :too_precise(id) => is_first_too_precise(id, included)
    else => false
  }
}
