// Decides which published measurements enter a particle property's average, and grades how well
// those agree. This is the library's public face, and `review` is its one call.

pub module

import ./agreement
import ./averages
import ./breakdowns { break_down, is_breakdown_of, is_caution_for, large_negative_weights }
import ./estimates { Estimate, estimates_of, gather_included, marked, same_are_marked }
import ./measurements { papers_of }
import ./papers
import ./pivots {
  are_only_in, band_of, find_pivotal, is_outcome, is_without, keeps_band, names_pivotal,
}
import ./policies
import ./problems
import ./retractions { inclusions, is_retraction, retract }
import ./selection { comes_first, displaces, double_counts, fits_replacements, fits_screen, select }
import ./summaries { is_summary_of, prevents_average, summarize }
import ./validation {
  are_submitted, check_pins, fit_together, is_slip_in, is_slip_in_pins, is_sound, validate,
}
import ./verdicts

part proofs/averaging

// What a reviewer supplies.
pub type Measurement = measurements.Measurement
pub type Value = measurements.Value
pub type Paper = papers.Paper
pub type Name = papers.Name
pub type Year = papers.Year
pub type Status = papers.Status
pub type Uncertainty = papers.Uncertainty
pub type Coefficient = papers.Coefficient
pub type Shift = papers.Shift
pub type Policy = policies.Policy
pub type AcceptedStatuses = policies.AcceptedStatuses
pub type Preference = policies.Preference
pub type BandLimits = policies.BandLimits

// What comes back.
pub type Verdict = verdicts.Verdict
pub type Reason = verdicts.Reason
pub type Overlap = verdicts.Overlap
pub type Decider = verdicts.Decider
pub type Average = averages.Average
pub type Band = agreement.Band
pub type Pivotal = averages.Pivotal
pub type Breakdown = breakdowns.Breakdown
pub type Weight = breakdowns.Weight
pub type SourcePart = breakdowns.SourcePart
pub type Problem = problems.Problem

pub data Entry { id: Text, verdict: Verdict }

pub data Report {
  entries: List<Entry>,          // in the order of submission
  average: Average?,             // This is none if nothing was included.
  breakdown: Breakdown? = none,  // So is this.
}

spec fn listed_as_included(entries: [Entry]) -> [Bool] {
  entries.map(entry => entry.verdict is :included)
}

// The measurements that these entries list as included.
spec fn included_in(measurements: [Measurement], entries: [Entry]) -> [Estimate] {
  marked(estimates_of(measurements), listed_as_included(entries))
}

pub fn review(measurements: [Measurement], policy: Policy) -> Report fails Problem {
  spec submitted = papers_of(measurements)

  // A sound submission gets a report, unless its numbers can't be averaged.
  claim if succeeds {
    fit_together(submitted) and are_submitted(policy.pinned, submitted)
  }

  claim if fails problem {
    (is_slip_in(problem, submitted) and not is_sound(submitted))
      or is_slip_in_pins(problem, policy.pinned, submitted)
      or prevents_average(
        problem,
        marked(estimates_of(measurements), inclusions(select(submitted, policy))),
      )
  }

  claim if fails :overflow | :impossible_correlations(_) | :too_precise(_) {
    summarize(
      marked(estimates_of(measurements), inclusions(select(submitted, policy))),
      policy.band_limits,
    ) fails
  }

  // Every measurement appears exactly once.
  claim if succeeds {
    result.entries.size == measurements.size and every i, measurement in measurements {
      every j, entry in result.entries { (entry.id == measurement.paper.id) == (i == j) }
    }
  }

  // No two included results share a data set, unless their correlation is supplied.
  claim if succeeds {
    every i, a in measurements {
      every j, b in measurements {
        if i != j
            and result.entries[i].verdict is :included
            and result.entries[j].verdict is :included {
          not double_counts(a.paper, b.paper)
        }
      }
    }
  }

  // What's included is acceptable and isn't replaced, and each exclusion has its grounds.
  claim if succeeds {
    every at, measurement in measurements {
      fits_screen(measurement.paper, policy, result.entries[at].verdict)
        and fits_replacements(measurement.paper, submitted, policy, result.entries[at].verdict)
    }
  }

  // An overlap's reason names the highest ranked included result that it conflicts with.
  claim if succeeds {
    every i, loser in measurements {
      if result.entries[i].verdict is :excluded(:overlaps(overlap)) {
        any j, winner in measurements {
          result.entries[j].verdict is :included
            and displaces(winner.paper, loser.paper, policy, overlap)
            and every k, rival in measurements {
              if k != j and result.entries[k].verdict is :included {
                comes_first(winner.paper, rival.paper, loser.paper, policy)
              }
            }
        }
      }
    }
  }

  // A pinned result never loses an overlap to an unpinned one.
  claim if succeeds {
    every entry in result.entries {
      if policy.pinned.has(entry.id) and entry.verdict is :excluded(:overlaps(overlap)) {
        policy.pinned.has(overlap.winner)
      }
    }
  }

  // A reason says that a pin decided exactly when an unpinned result conflicts with an included
  // result that's pinned. So with no pins, the preferences decide every overlap.
  claim if succeeds {
    every i, loser in measurements {
      if result.entries[i].verdict is :excluded(:overlaps(overlap)) {
        (overlap.decided_by is some(:pinned))
          == (not policy.pinned.has(loser.paper.id) and any j, rival in measurements {
            result.entries[j].verdict is :included
              and policy.pinned.has(rival.paper.id)
              and double_counts(loser.paper, rival.paper)
          })
      }
    }
  }

  // The average and its band come from the included results alone.
  claim if succeeds {
    is_summary_of(result.average, included_in(measurements, result.entries), policy.band_limits)
  }

  // None of them is too precise for its value.
  claim if succeeds {
    every each in included_in(measurements, result.entries) { not each.is_too_precise }
  }

  // Nothing else goes into the average, which `excluded_values_change_nothing` relies on.
  claim if succeeds {
    summarize(included_in(measurements, result.entries), policy.band_limits) returns summary
      and completes(result.average, summary, included_in(measurements, result.entries))
  }

  // An average comes with a breakdown, which is of the included results too.
  claim if succeeds { (result.breakdown is none) == (result.average is none) }
  claim if succeeds and result.breakdown is some(parts) {
    is_breakdown_of(parts, included_in(measurements, result.entries))
  }

  // There's a caution exactly when a weight rounds to below -1.000, and it names just those.
  claim if succeeds and result.average is some(average) and result.breakdown is some(parts) {
    is_caution_for(average.large_negative_weights, parts)
  }

  // What this means to a reviewer is in `named_as_resubmitting_shows`.
  claim if succeeds and result.average is some(average) {
    names_pivotal(
      average.pivotal,
      measurements.size,
      submitted,
      estimates_of(measurements),
      policy,
      listed_as_included(result.entries),
      average.band,
    )
  }

  // The verdicts follow from the papers alone.
  claim if succeeds {
    every at, entry in result.entries { entry.verdict == select(submitted, policy)[at] }
  }

  all_papers = papers_of(measurements)
  validate(all_papers)
  check_pins(policy.pinned, all_papers)
  all_verdicts = select(all_papers, policy)
  estimates = estimates_of(measurements)
  included = gather_included(estimates, inclusions(all_verdicts))
  var summary = summarize(included, policy.band_limits)
  var breakdown: Breakdown? = none
  if edit summary is some(average) {
    average.pivotal = find_pivotal(all_papers, estimates, policy, all_verdicts, average.band)
    parts = break_down(included, average.uncertainty)
    average.large_negative_weights = large_negative_weights(parts)
    breakdown = parts
  }

  entries = List.filled_by(all_papers.size, at => Entry {
    id: all_papers[at].id,
    verdict: all_verdicts[at],
  })

  prove listed_as_included(entries) == inclusions(all_verdicts)
  Report { entries, average: summary, breakdown }
}

spec fn differ_only_in_who_is_named(a: Average?, b: Average?) -> Bool {
  first = a else return b is none
  b is some(second) and identical(first, Average { ..second, pivotal: first.pivotal })
}

// Apart from who is named, `average` is `summary` with the caution that these results give it.
spec fn completes(average: Average?, summary: Average?, included: [Estimate]) -> Bool {
  plain = summary else return average is none
  parts = break_down(included, plain.uncertainty)
  differ_only_in_who_is_named(average, Average {
    ..plain,
    large_negative_weights: large_negative_weights(parts),
  })
}

// A result is never excluded for disagreeing: whatever the values are, the verdicts are the same.
pub proof fn values_decide_nothing(a: [Measurement], b: [Measurement], policy: Policy) {
  require a.size == b.size, every at in 0..a.size { identical(a[at].paper, b[at].paper) }
  claim if select(papers_of(a), policy) returns _ {  // which `review(a, policy)` calls
    if review(a, policy) returns first and review(b, policy) returns second {
      first.entries == second.entries
    }
  }
}

// Nor does the value of an excluded result reach the average or its band.
pub proof fn excluded_values_change_nothing(a: [Measurement], b: [Measurement], policy: Policy) {
  require a.size == b.size, every at in 0..a.size { identical(a[at].paper, b[at].paper) }
  claim if select(papers_of(a), policy) returns _ {
    if review(a, policy) returns first and review(b, policy) returns second {
      if differ_only_if_excluded(a, b, first.entries) {
        differ_only_in_who_is_named(first.average, second.average)
      }
    }
  }

  values_decide_nothing(a, b, policy)
  if review(a, policy) returns first and review(b, policy) returns second {
    same_are_marked(estimates_of(a), estimates_of(b), listed_as_included(first.entries))
    prove if differ_only_if_excluded(a, b, first.entries) {
      identical(included_in(a, first.entries), included_in(b, second.entries))
    }
  }
}

spec fn differ_only_if_excluded(a: [Measurement], b: [Measurement], entries: [Entry]) -> Bool {
  a.size == b.size and a.size <= entries.size and every at in 0..a.size {
    entries[at].verdict is :excluded(_) or identical(a[at], b[at])
  }
}

// A result is named exactly when resubmitting with it retracted gives another band, or numbers that
// can't be averaged. And what's said of it is what the resubmission gives.
pub proof fn named_as_resubmitting_shows(
  a: [Measurement],
  b: [Measurement],
  at: Size,
  policy: Policy,
) {
  spec id = a[at].paper.id

  require is_retraction(papers_of(b), papers_of(a), at)
  require every i in 0..a.size { identical(a[i].value, b[i].value) }
  require select(papers_of(b), policy) returns _  // which `review(b, policy)` calls

  claim if review(a, policy) returns first
      and first.average is some(average)
      and review(b, policy) returns second {
    (any named in average.pivotal { named.id == id }) == (band_of(second.average) != average.band)
      and every named in average.pivotal {
        if named.id == id { tells_difference(named, first, second, papers_of(a), at) }
      }
  }

  claim if review(a, policy) returns first
      and first.average is some(average)
      and review(b, policy) fails :overflow | :impossible_correlations(_) | :too_precise(_) {
    any named in average.pivotal {
      named.id == id and named.band_without is none and named.scale_factor_without is none
    }
  }

  prove identical(retract(at, papers_of(a)), papers_of(b))
  if estimates_of(a) returns _ and estimates_of(b) returns _ {
    resubmission_averages_rest(a, b, at, policy)
    report_describes_rest(a, at, policy)
  }
}

spec fn tells_difference(
  named: Pivotal,
  first: Report,
  second: Report,
  submitted: [Paper],
  at: Size,
) -> Bool {
  before = listed_as_included(first.entries)
  after = listed_as_included(second.entries)
  named.band_without == band_of(second.average)
    and identical(named.scale_factor_without, second.average?.scale_factor)
    and are_only_in(named.lets_in, after, before, submitted, at)
    and are_only_in(named.pushes_out, before, after, submitted, at)
}
