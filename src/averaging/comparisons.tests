// Compares whole reviews of random submissions with the slow model.
import random
import ./averaging { Average, BandLimits, Breakdown, Measurement, Paper, Policy, Verdict, review }
import ./generators {
  add_sources, random_measurements, random_pins, random_policy, strengthen_correlations,
}
import ./model {
  deciding_word, goes_before, has_total_correlations, ids_of, is_eligible, is_included, model_band,
  model_fit, model_graded, model_included, model_pivotal, model_scale, model_weight, objections,
  own_covariance, own_share, passes, rivals, size_of, successors,
}

fn expect_true_review(measurements: [Measurement], policy: Policy, tolerance: F64 = 1e-9) {
  papers = measurements.map(m => m.paper)
  report = review(measurements, policy)
  expect report.entries.size == papers.size
  for at, paper in papers {
    expect_true_verdict(paper, report.entries[at].verdict, papers, policy)
  }

  included = model_included(measurements, policy)
  expect (report.average is none) == included.is_empty()
  if report.average is some(average) {
    expect_true_average(average, included, policy.band_limits, tolerance)
  }

  expect (report.breakdown is none) == included.is_empty()
  if report.breakdown is some(breakdown) { expect_true_breakdown(breakdown, included, tolerance) }

  expect (report.average?.pivotal else []) == model_pivotal(measurements, policy)
}

fn expect_true_verdict(paper: Paper, verdict: Verdict, papers: [Paper], policy: Policy) {
  expect (verdict is :included) == is_included(paper, papers, policy)
  match verdict {
    :included => {}
    :excluded(:superseded(id)) => {
      expect passes(paper, policy)
      candidates = successors(paper, papers, policy)
      expect candidates.map(each => each.1).min() is some(least) and candidates.has((id, least))
    }
    :excluded(:overlaps(overlap)) => {
      expect is_eligible(paper, papers, policy)
      candidates = rivals(paper, papers, policy)
      expect candidates.any(
        winner => winner.id == overlap.winner
          and not candidates.any(other => goes_before(other, winner, policy))
          and winner.data_sets.has(overlap.data_set)
          and paper.data_sets.has(overlap.data_set)
          and deciding_word(winner, paper, policy) == overlap.decided_by?.name
      )
    }
    :excluded(reason) => expect objections(paper, policy).first() == reason
  }
}

fn expect_true_average(
  average: Average,
  included: [Measurement],
  limits: BandLimits,
  tolerance: F64,
) {
  (mean, uncertainty, _) = model_fit(included)
  graded = model_graded(included)
  scale = model_scale(included)
  expect average.value.is_near(mean, tolerance)
  expect average.uncertainty.is_near(uncertainty, tolerance)
  expect average.scaled_uncertainty.is_near(uncertainty * max(scale else 1.0, 1.0), tolerance)
  expect average.chi_squared.is_near(model_fit(graded).2, tolerance)
  expect average.degrees_of_freedom == graded.size - 1
  expect (average.graded_on is none) == (graded.size == included.size)
  if average.graded_on is some(ids) { expect ids == ids_of(graded).sorted() }
  expect average.scale_factor == scale
  expect average.band == model_band(included, limits)

  // A weight that's halfway to -1.001, to nine places, is shown as that.
  far_below = ids_of(included).filter(id => model_weight(id, included) < -1.0005 + 5e-10)
  expect average.large_negative_weights
    == if far_below.is_empty() { none } else { far_below.sorted() }
}

// `included` is sorted by id.
fn expect_true_breakdown(breakdown: Breakdown, included: [Measurement], tolerance: F64) {
  weighted = included.map(m => (m.paper, model_weight(m.paper.id, included)))
  expect breakdown.weights.map(each => each.id) == ids_of(included)
  for at, each in breakdown.weights { expect each.weight.is_near(weighted[at].1, tolerance) }

  names = Set.of(included.flat_map(m => m.paper.shared_uncertainties.keys())).keys().sorted()
  expect breakdown.sources.map(source => source.name)
    == names.filter(name => included.any(m => size_of(name, m.paper) != 0.0))
  for source in breakdown.sources {
    expect source.results == ids_of(included.filter(m => size_of(source.name, m.paper) != 0.0))
    part = weighted.sum(((paper, weight)) => weight * size_of(source.name, paper))
    expect source.uncertainty.is_near(part.abs(), tolerance)
  }

  unshared = weighted.sum(((a, x)) => weighted.sum(((b, y)) => x * y * own_covariance(a, b)))
  expect breakdown.unshared_uncertainty.is_near(unshared.sqrt(), tolerance)
}

// Returns whether the submission got a report.
fn try_any_correlations(measurements: [Measurement], policy: Policy) -> Bool {
  included = model_included(measurements, policy)
  var least_share = 1.0
  for at, measurement in included {
    least_share = min(least_share, own_share(included[..at + 1]))
    if least_share < 1e-9 or has_total_correlations(included[..at + 1]) {
      expect review(measurements, policy) fails :impossible_correlations(id)
        and id == measurement.paper.id
      return false
    }
  }

  // Round-off grows, in the model too, as the correlations come close to being total.
  expect_true_review(measurements, policy, tolerance: 1e-10 / (least_share * least_share))
  true
}

// A generated seed reaches a rare case only now and then, so these are tried on every run.
test "a thousand fixed reviews match the model" {
  var rng = random.new(2)
  for _ in 0..1000 {
    expect_true_review(random_measurements(edit rng), random_policy(edit rng))
  }
}

test "a review matches the model" (seed: u32) {
  var rng = random.new(seed)
  expect_true_review(random_measurements(edit rng), random_policy(edit rng))
}

// Widens some uncertainties, to either side of the cutoff. Returns whether the review was then
// graded on its precise results.
fn try_imprecise_results(edit rng: random.Rng) -> Bool {
  var measurements = random_measurements(edit rng)
  for edit measurement in measurements {
    if rng.chance(0.35) {
      measurement.paper.uncertainties.push(F64(rng.between(4, 40)))
    }
  }

  policy = random_policy(edit rng)
  expect_true_review(measurements, policy)
  review(measurements, policy).average?.graded_on is not none
}

test "a review with imprecise results matches the model" (seed: u32) {
  var rng = random.new(seed)
  _ = try_imprecise_results(edit rng)
}

test "of a thousand fixed submissions with imprecise results, many are graded without them" {
  var rng = random.new(4), graded_on_precise = 0
  for _ in 0..1000 {
    if try_imprecise_results(edit rng) { graded_on_precise += 1 }
  }

  expect graded_on_precise >= 50
}

// Returns whether the submission got a report.
fn try_strong_correlations(edit rng: random.Rng) -> Bool {
  var measurements = random_measurements(edit rng)
  strengthen_correlations(edit measurements, edit rng)
  try_any_correlations(measurements, random_policy(edit rng))
}

test "strong correlations are averaged if they're possible, and only refused if not" (seed: u32) {
  var rng = random.new(seed)
  _ = try_strong_correlations(edit rng)
}

test "of a thousand fixed submissions with strong correlations, most are averaged and some refused" {
  var rng = random.new(3), refused = 0
  for _ in 0..1000 {
    if not try_strong_correlations(edit rng) { refused += 1 }
  }

  expect 50 <= refused <= 500
}

// Returns whether the submission got a report.
fn try_sources(edit rng: random.Rng) -> Bool {
  var measurements = random_measurements(edit rng)
  add_sources(edit measurements, edit rng)
  if rng.chance(0.5) { strengthen_correlations(edit measurements, edit rng) }
  try_any_correlations(measurements, random_policy(edit rng))
}

test "a review with shared sources matches the model" (seed: u32) {
  var rng = random.new(seed)
  _ = try_sources(edit rng)
}

test "of a thousand fixed submissions with shared sources, most are averaged and some refused" {
  var rng = random.new(5), refused = 0
  for _ in 0..1000 {
    if not try_sources(edit rng) { refused += 1 }
  }

  expect 20 <= refused <= 200
}

// Returns each overlap's winner and loser, as whether they're pinned.
fn try_pins(edit rng: random.Rng) -> List<(Bool, Bool)> {
  var measurements = random_measurements(edit rng)
  if rng.chance(0.3) { add_sources(edit measurements, edit rng) }
  if rng.chance(0.3) { strengthen_correlations(edit measurements, edit rng) }
  policy = Policy { ..random_policy(edit rng), pinned: random_pins(measurements, edit rng) }
  if not try_any_correlations(measurements, policy) { return [] }
  review(measurements, policy).entries.filter_map(entry => {
    :excluded(:overlaps(overlap)) = entry.verdict else return none
    (policy.pinned.has(overlap.winner), policy.pinned.has(entry.id))
  })
}

test "a review with pins matches the model" (seed: u32) {
  var rng = random.new(seed)
  _ = try_pins(edit rng)
}

test "fixed submissions with pins have every kind of overlap but a pin's loss to the unpinned" {
  var rng = random.new(6), overlaps = List<(Bool, Bool)>()
  for _ in 0..1000 { overlaps += try_pins(edit rng) }
  for kind in [(true, false), (true, true), (false, false)] {
    expect overlaps.count(overlap => overlap == kind) >= 20
  }

  expect not overlaps.has((false, true))
}
