// Compares whole reviews of random submissions with a slow model, which calls none of the library.
import random
import ./averaging {
  Average, Band, BandLimits, Breakdown, Measurement, Paper, Pivotal, Policy, Preference, Reason,
  Report, Verdict, review,
}
import ./generators {
  add_sources, random_measurements, random_pins, random_policy, strengthen_correlations,
}

fn own_variance(paper: Paper) -> F64 { paper.uncertainties.sum(part => part * part) }

fn variance(paper: Paper) -> F64 { covariance(paper, paper) }

// Every reason that the screen has to refuse the paper, in the order that NOTES.md gives.
fn objections(paper: Paper, policy: Policy) -> List<Reason> {
  var reasons = List<Reason>()
  if not policy.accepted_statuses.has(paper.status) {
    reasons.push(:status_not_accepted(paper.status))
  }

  for assumption in paper.assumptions {
    if assumption != "safe" { reasons.push(:assumption_not_accepted(assumption)) }
  }

  if variance(paper) == 0.0 { reasons.push(:no_uncertainty) }
  if paper.data_sets.size == 0 { reasons.push(:no_data_set) }
  reasons
}

fn passes(paper: Paper, policy: Policy) -> Bool { objections(paper, policy).is_empty() }

// The fewest replacements that lead from `earlier` to `later`, if any do.
fn distance(later: Paper, earlier: Paper, papers: [Paper]) -> Int? {
  if later.replaces.has(earlier.id) { return 1 }
  replaced = papers.filter(middle => later.replaces.has(middle.id))
  1 + try replaced.filter_map(middle => distance(middle, earlier, papers)).min()
}

// The papers that pass the screen and replace this one, each with its distance.
fn successors(paper: Paper, papers: [Paper], policy: Policy) -> List<(Text, Int)> {
  papers
    .filter(later => passes(later, policy))
    .filter_map(later => (Text(later.id), try distance(later, paper, papers)))
}

fn is_eligible(paper: Paper, papers: [Paper], policy: Policy) -> Bool {
  passes(paper, policy) and successors(paper, papers, policy).is_empty()
}

fn is_better_by(preference: Preference, a: Paper, b: Paper, policy: Policy) -> Bool {
  match preference {
    :smallest_uncertainty => variance(a) < variance(b)
    :newest => a.year > b.year
    :best_status => a.status != b.status
      and policy.accepted_statuses.first_where(s => s == a.status or s == b.status) == a.status
    :most_data_sets => Set.of(a.data_sets).size > Set.of(b.data_sets).size
  }
}

fn decider(a: Paper, b: Paper, policy: Policy) -> Preference? {
  policy.preferences.first_where(
    p => is_better_by(p, a, b, policy) or is_better_by(p, b, a, policy)
  )
}

fn is_preferred(a: Paper, b: Paper, policy: Policy) -> Bool {
  if decider(a, b, policy) is some(p) { is_better_by(p, a, b, policy) } else { a.id < b.id }
}

fn is_only_one_pinned(a: Paper, b: Paper, policy: Policy) -> Bool {
  policy.pinned.has(a.id) and not policy.pinned.has(b.id)
}

fn goes_before(a: Paper, b: Paper, policy: Policy) -> Bool {
  is_only_one_pinned(a, b, policy)
    or (is_preferred(a, b, policy) and not is_only_one_pinned(b, a, policy))
}

// The word that `decided_by` has in JSON.
fn deciding_word(winner: Paper, loser: Paper, policy: Policy) -> Text? {
  if is_only_one_pinned(winner, loser, policy) { return "pinned" }
  Text(try decider(winner, loser, policy)?.name)
}

// The included papers that go before this one, and can't be averaged with it.
fn rivals(paper: Paper, papers: [Paper], policy: Policy) -> List<Paper> {
  papers.filter(
    other => goes_before(other, paper, policy)
      and other.data_sets.any(name => paper.data_sets.has(name))
      and not (other.correlations.has(paper.id) or paper.correlations.has(other.id))
      and is_included(other, papers, policy)
  )
}

fn is_included(paper: Paper, papers: [Paper], policy: Policy) -> Bool {
  is_eligible(paper, papers, policy) and rivals(paper, papers, policy).is_empty()
}

fn expect_true_verdict(paper: Paper, verdict: Verdict, papers: [Paper], policy: Policy) {
  expect (verdict is :included) == is_included(paper, papers, policy)
  match verdict {
    :included => {}
    :excluded(:superseded(id)) => {
      expect passes(paper, policy)
      candidates = successors(paper, papers, policy)
      expect candidates.map(each => each.1).min() is some(least) and candidates.has((id, least))
    }
    :excluded(:overlaps(overlap)) => {
      expect is_eligible(paper, papers, policy)
      candidates = rivals(paper, papers, policy)
      expect candidates.any(
        winner => winner.id == overlap.winner
          and not candidates.any(other => goes_before(other, winner, policy))
          and winner.data_sets.has(overlap.data_set)
          and paper.data_sets.has(overlap.data_set)
          and deciding_word(winner, paper, policy) == overlap.decided_by?.name
      )
    }
    :excluded(reason) => expect objections(paper, policy).first() == reason
  }
}

fn own_covariance(a: Paper, b: Paper) -> F64 {
  if a.id == b.id { return own_variance(a) }
  coefficient: F64 = a.correlations.get(b.id) else b.correlations.get(a.id) else 0.0
  coefficient * (own_variance(a) * own_variance(b)).sqrt()
}

fn size_of(source: Str, paper: Paper) -> F64 { paper.shared_uncertainties.get(source) else 0.0 }

fn covariance(a: Paper, b: Paper) -> F64 {
  var total = own_covariance(a, b)
  for source, size in a.shared_uncertainties { total += size * size_of(source, b) }
  total
}

// Adds up a[i] * b[j] * (the inverse covariance)[i][j], by Gauss-Jordan elimination.
fn weighted_product(measurements: [Measurement], a: [F64], b: [F64]) -> F64 {
  n = measurements.size
  var rows = measurements.map(x => measurements.map(y => covariance(x.paper, y.paper)))
  for i in 0..n { rows[i].push(b[i]) }
  for pivot in 0..n {
    for i in 0..n {
      if i == pivot { continue }
      factor = rows[i][pivot] / rows[pivot][pivot]
      for j in 0..=n { rows[i][j] -= factor * rows[pivot][j] }
    }
  }

  var total = 0.0
  for i in 0..n { total += a[i] * rows[i][n] / rows[i][i] }
  total
}

// The share of the last result's variance that the others don't explain. If the others' own
// correlations are possible, this is above 0 exactly when they all are.
fn own_share(measurements: [Measurement]) -> F64 {
  [.., last] = measurements else panic("there's a last result")
  others = measurements[..measurements.size - 1]
  shared_parts = others.map(other => covariance(other.paper, last.paper))
  1.0 - weighted_product(others, shared_parts, shared_parts) / variance(last.paper)
}

// Whether the others leave any of these results less than a billionth of its variance.
fn leave_one_nothing(measurements: [Measurement]) -> Bool {
  for at, measurement in measurements {
    others = measurements[..at] + measurements[at + 1..]
    if own_share(others + [measurement]) < 1e-9 { return true }
  }

  false
}

// Without sources, and with uncertainties of 1, the covariances are the supplied coefficients.
fn has_total_correlations(measurements: [Measurement]) -> Bool {
  bare = measurements.map(m => Measurement {
    paper: Paper { ..m.paper, uncertainties: [1.0], shared_uncertainties: Map() },
    value: m.value,
  })

  leave_one_nothing(measurements) or leave_one_nothing(bare)
}

// Returns the mean, its uncertainty and χ².
fn model_fit(measurements: [Measurement]) -> (F64, F64, F64) {
  ones = measurements.map(_ => 1.0)
  weight = weighted_product(measurements, ones, ones)
  mean = weighted_product(measurements, ones, measurements.map(m => F64(m.value))) / weight
  residuals = measurements.map(m => m.value - mean)
  (mean, 1.0 / weight.sqrt(), weighted_product(measurements, residuals, residuals))
}

fn plain_scale(measurements: [Measurement]) -> F64? {
  if measurements.size < 2 { return none }
  hundredths = 100.0 * (model_fit(measurements).2 / F64(measurements.size - 1)).sqrt()
  (if hundredths % 1.0 < 0.4999 { hundredths.floor() } else { hundredths.ceil() }) / 100.0
}

// The precise results if they have the larger factor, and otherwise all of them.
fn model_graded(measurements: [Measurement]) -> List<Measurement> {
  of_all = plain_scale(measurements) else return measurements
  squared_cutoff = 9.0 * F64(measurements.size) * model_fit(measurements).1.powi(2)
  precise = measurements.filter(m => variance(m.paper) / squared_cutoff < 1.0 + 1e-12)
  if plain_scale(precise) is some(own) and own > of_all { return precise }
  measurements
}

fn model_scale(measurements: [Measurement]) -> F64? { plain_scale(model_graded(measurements)) }

fn model_band(measurements: [Measurement], limits: BandLimits) -> Band {
  scale = model_scale(measurements) else return :ungraded
  if scale > limits.strained { return :discrepant }
  if scale > limits.consistent { :strained } else { :consistent }
}

fn expect_true_average(
  average: Average,
  included: [Measurement],
  limits: BandLimits,
  tolerance: F64,
) {
  (mean, uncertainty, _) = model_fit(included)
  graded = model_graded(included)
  scale = model_scale(included)
  expect average.value.is_near(mean, tolerance)
  expect average.uncertainty.is_near(uncertainty, tolerance)
  expect average.scaled_uncertainty.is_near(uncertainty * max(scale else 1.0, 1.0), tolerance)
  expect average.chi_squared.is_near(model_fit(graded).2, tolerance)
  expect average.degrees_of_freedom == graded.size - 1
  expect (average.graded_on is none) == (graded.size == included.size)
  if average.graded_on is some(ids) { expect ids == ids_of(graded).sorted() }
  expect average.scale_factor == scale
  expect average.band == model_band(included, limits)

  // A weight that's halfway to -1.001, to nine places, is shown as that.
  far_below = ids_of(included).filter(id => model_weight(id, included) < -1.0005 + 5e-10)
  expect average.large_negative_weights
    == if far_below.is_empty() { none } else { far_below.sorted() }
}

fn model_weight(id: Str, included: [Measurement]) -> F64 {
  ones = included.map(_ => 1.0)
  only_it = included.map(m => if m.paper.id == id { 1.0 } else { 0.0 })
  weighted_product(included, only_it, ones) / weighted_product(included, ones, ones)
}

// `included` is sorted by id.
fn expect_true_breakdown(breakdown: Breakdown, included: [Measurement], tolerance: F64) {
  weighted = included.map(m => (m.paper, model_weight(m.paper.id, included)))
  expect breakdown.weights.map(each => each.id) == ids_of(included)
  for at, each in breakdown.weights { expect each.weight.is_near(weighted[at].1, tolerance) }

  names = Set.of(included.flat_map(m => m.paper.shared_uncertainties.keys())).keys().sorted()
  expect breakdown.sources.map(source => source.name)
    == names.filter(name => included.any(m => size_of(name, m.paper) != 0.0))
  for source in breakdown.sources {
    expect source.results == ids_of(included.filter(m => size_of(source.name, m.paper) != 0.0))
    part = weighted.sum(((paper, weight)) => weight * size_of(source.name, paper))
    expect source.uncertainty.is_near(part.abs(), tolerance)
  }

  unshared = weighted.sum(((a, x)) => weighted.sum(((b, y)) => x * y * own_covariance(a, b)))
  expect breakdown.unshared_uncertainty.is_near(unshared.sqrt(), tolerance)
}

// These are sorted by id.
fn model_included(measurements: [Measurement], policy: Policy) -> List<Measurement> {
  papers = measurements.map(m => m.paper)
  measurements.filter(m => is_included(m.paper, papers, policy)).sorted_by(m => m.paper.id[..])
}

fn can_be_averaged(measurements: [Measurement]) -> Bool {
  for count in 1..=measurements.size {
    if has_total_correlations(measurements[..count]) { return false }
  }

  true
}

fn ids_of(measurements: [Measurement]) -> List<Text> { measurements.map(m => Text(m.paper.id)) }

fn model_pivotal(measurements: [Measurement], policy: Policy) -> List<Pivotal> {
  before = model_included(measurements, policy)
  var pivotal = List<Pivotal>()
  for at, id in ids_of(measurements) {
    var resubmitted = copy measurements
    resubmitted[at].paper.status = :retracted
    after = model_included(resubmitted, policy)
    var named = Pivotal {
      id,
      band_without: none,
      scale_factor_without: none,
      lets_in: ids_of(after).filter(other => not ids_of(before).has(other)),
      pushes_out: ids_of(before).filter(other => other != id and not ids_of(after).has(other)),
    }

    if can_be_averaged(after) {
      named.band_without = model_band(after, policy.band_limits)
      named.scale_factor_without = model_scale(after)
    }

    if named.band_without != model_band(before, policy.band_limits) { pivotal.push(named) }
  }

  pivotal.sorted_by(named => named.id[..])
}

fn expect_true_review(measurements: [Measurement], policy: Policy, tolerance: F64 = 1e-9) {
  papers = measurements.map(m => m.paper)
  report = review(measurements, policy)
  expect report.entries.size == papers.size
  for at, paper in papers {
    expect_true_verdict(paper, report.entries[at].verdict, papers, policy)
  }

  included = measurements.filter(m => is_included(m.paper, papers, policy))
  expect (report.average is none) == included.is_empty()
  if report.average is some(average) {
    expect_true_average(average, included, policy.band_limits, tolerance)
  }

  expect (report.breakdown is none) == included.is_empty()
  if report.breakdown is some(breakdown) {
    expect_true_breakdown(breakdown, included.sorted_by(m => m.paper.id[..]), tolerance)
  }

  expect (report.average?.pivotal else []) == model_pivotal(measurements, policy)
}

// A generated seed reaches a rare case only now and then, so these are tried on every run.
test "a thousand fixed reviews match the model" {
  var rng = random.new(2)
  for _ in 0..1000 {
    expect_true_review(random_measurements(edit rng), random_policy(edit rng))
  }
}

test "a review matches the model" (seed: u32) {
  var rng = random.new(seed)
  expect_true_review(random_measurements(edit rng), random_policy(edit rng))
}

// Widens some uncertainties, to either side of the cutoff. Returns whether the review was then
// graded on its precise results.
fn try_imprecise_results(edit rng: random.Rng) -> Bool {
  var measurements = random_measurements(edit rng)
  for edit measurement in measurements {
    if rng.chance(0.35) {
      measurement.paper.uncertainties.push(F64(rng.between(4, 40)))
    }
  }

  policy = random_policy(edit rng)
  expect_true_review(measurements, policy)
  review(measurements, policy).average?.graded_on is not none
}

test "a review with imprecise results matches the model" (seed: u32) {
  var rng = random.new(seed)
  _ = try_imprecise_results(edit rng)
}

test "of a thousand fixed submissions with imprecise results, many are graded without them" {
  var rng = random.new(4), graded_on_precise = 0
  for _ in 0..1000 {
    if try_imprecise_results(edit rng) { graded_on_precise += 1 }
  }

  expect graded_on_precise >= 50
}

// Returns whether the submission got a report.
fn try_strong_correlations(edit rng: random.Rng) -> Bool {
  var measurements = random_measurements(edit rng)
  strengthen_correlations(edit measurements, edit rng)
  try_any_correlations(measurements, random_policy(edit rng))
}

// Returns whether the submission got a report.
fn try_any_correlations(measurements: [Measurement], policy: Policy) -> Bool {
  papers = measurements.map(m => m.paper)
  included =
    measurements.filter(m => is_included(m.paper, papers, policy)).sorted_by(m => m.paper.id[..])
  var least_share = 1.0
  for at, measurement in included {
    least_share = min(least_share, own_share(included[..at + 1]))
    if least_share < 1e-9 or has_total_correlations(included[..at + 1]) {
      expect review(measurements, policy) fails :impossible_correlations(id)
        and id == measurement.paper.id
      return false
    }
  }

  // Round-off grows, in the model too, as the correlations come close to being total.
  expect_true_review(measurements, policy, tolerance: 1e-10 / (least_share * least_share))
  true
}

test "strong correlations are averaged if they're possible, and only refused if not" (seed: u32) {
  var rng = random.new(seed)
  _ = try_strong_correlations(edit rng)
}

test "of a thousand fixed submissions with strong correlations, some go each way" {
  var rng = random.new(3), refused = 0
  for _ in 0..1000 {
    if not try_strong_correlations(edit rng) { refused += 1 }
  }

  expect 50 <= refused <= 500
}

// Returns whether the submission got a report.
fn try_sources(edit rng: random.Rng) -> Bool {
  var measurements = random_measurements(edit rng)
  add_sources(edit measurements, edit rng)
  if rng.chance(0.5) { strengthen_correlations(edit measurements, edit rng) }
  try_any_correlations(measurements, random_policy(edit rng))
}

test "a review with shared sources matches the model" (seed: u32) {
  var rng = random.new(seed)
  _ = try_sources(edit rng)
}

test "of a thousand fixed submissions with shared sources, most are averaged and some refused" {
  var rng = random.new(5), refused = 0
  for _ in 0..1000 {
    if not try_sources(edit rng) { refused += 1 }
  }

  expect 20 <= refused <= 200
}

test "the order of submission changes no verdict and no number" (seed: u32) {
  var rng = random.new(seed)
  var measurements = random_measurements(edit rng)
  policy = random_policy(edit rng)
  before = review(measurements, policy)
  rng.shuffle(edit measurements)
  after = review(measurements, policy)
  expect after.average == before.average and after.breakdown == before.breakdown
  expect after.entries.sorted_by(e => e.id[..]) == before.entries.sorted_by(e => e.id[..])
}

// Returns none if the submission is refused.
fn report_by_id(measurements: [Measurement], policy: Policy) -> Report? {
  var report = review(measurements, policy) catch _ { return none }
  report.entries.sort_by(entry => entry.id[..])
  report
}

test "nor does the order in which sources are written, or one of size 0" (seed: u32) {
  var rng = random.new(seed)
  var measurements = random_measurements(edit rng)
  add_sources(edit measurements, edit rng)
  for edit measurement in measurements {
    for _, edit size in measurement.paper.shared_uncertainties { size *= rng.float() }
  }

  policy = random_policy(edit rng)
  before = report_by_id(measurements, policy)
  rng.shuffle(edit measurements)
  for edit measurement in measurements {
    var sizes = measurement.paper.shared_uncertainties.into_list()
    sizes.push(("lattice", 0.0))
    rng.shuffle(edit sizes)
    measurement.paper.shared_uncertainties = Map.of_pairs(sizes)
  }

  expect report_by_id(measurements, policy) == before
}

// Returns each overlap's winner and loser, as whether they're pinned.
fn try_pins(edit rng: random.Rng) -> List<(Bool, Bool)> {
  var measurements = random_measurements(edit rng)
  if rng.chance(0.3) { add_sources(edit measurements, edit rng) }
  if rng.chance(0.3) { strengthen_correlations(edit measurements, edit rng) }
  policy = Policy { ..random_policy(edit rng), pinned: random_pins(measurements, edit rng) }
  if not try_any_correlations(measurements, policy) { return [] }
  review(measurements, policy).entries.filter_map(entry => {
    :excluded(:overlaps(overlap)) = entry.verdict else return none
    (policy.pinned.has(overlap.winner), policy.pinned.has(entry.id))
  })
}

test "a review with pins matches the model" (seed: u32) {
  var rng = random.new(seed)
  _ = try_pins(edit rng)
}

test "fixed submissions with pins have every kind of overlap but a pin's loss to the unpinned" {
  var rng = random.new(6), overlaps = List<(Bool, Bool)>()
  for _ in 0..1000 { overlaps += try_pins(edit rng) }
  for kind in [(true, false), (true, true), (false, false)] {
    expect overlaps.count(overlap => overlap == kind) >= 20
  }

  expect not overlaps.has((false, true))
}

test "the order of the pins or the papers changes nothing, nor does a repeated pin" (seed: u32) {
  var rng = random.new(seed)
  var measurements = random_measurements(edit rng)
  var policy = Policy { ..random_policy(edit rng), pinned: random_pins(measurements, edit rng) }
  before = report_by_id(measurements, policy)
  policy.pinned = Set.of(policy.pinned).keys()
  rng.shuffle(edit policy.pinned)
  rng.shuffle(edit measurements)
  expect before is not none and report_by_id(measurements, policy) == before
}

test "pinning every result is the same as pinning none" (seed: u32) {
  var rng = random.new(seed)
  measurements = random_measurements(edit rng)
  policy = random_policy(edit rng)
  expect review(measurements, Policy { ..policy, pinned: ids_of(measurements) })
    == review(measurements, policy)
}
