// A slow model of a review, which calls none of the library. comparisons.tests checks the library
// against it.
import ./averaging { Band, BandLimits, Measurement, Paper, Pivotal, Policy, Preference, Reason }

fn own_variance(paper: Paper) -> F64 { paper.uncertainties.sum(part => part * part) }

fn variance(paper: Paper) -> F64 { covariance(paper, paper) }

// Every reason that the screen has to refuse the paper, in the order that NOTES.md gives.
pub fn objections(paper: Paper, policy: Policy) -> List<Reason> {
  var reasons = List<Reason>()
  if not policy.accepted_statuses.has(paper.status) {
    reasons.push(:status_not_accepted(paper.status))
  }

  for assumption in paper.assumptions {
    if assumption != "safe" { reasons.push(:assumption_not_accepted(assumption)) }
  }

  if variance(paper) == 0.0 { reasons.push(:no_uncertainty) }
  if paper.data_sets.size == 0 { reasons.push(:no_data_set) }
  reasons
}

pub fn passes(paper: Paper, policy: Policy) -> Bool { objections(paper, policy).is_empty() }

// The fewest replacements that lead from `earlier` to `later`, if any do.
fn distance(later: Paper, earlier: Paper, papers: [Paper]) -> Int? {
  if later.replaces.has(earlier.id) { return 1 }
  replaced = papers.filter(middle => later.replaces.has(middle.id))
  1 + try replaced.filter_map(middle => distance(middle, earlier, papers)).min()
}

// The papers that pass the screen and replace this one, each with its distance.
pub fn successors(paper: Paper, papers: [Paper], policy: Policy) -> List<(Text, Int)> {
  papers
    .filter(later => passes(later, policy))
    .filter_map(later => (Text(later.id), try distance(later, paper, papers)))
}

pub fn is_eligible(paper: Paper, papers: [Paper], policy: Policy) -> Bool {
  passes(paper, policy) and successors(paper, papers, policy).is_empty()
}

fn is_better_by(preference: Preference, a: Paper, b: Paper, policy: Policy) -> Bool {
  match preference {
    :smallest_uncertainty => variance(a) < variance(b)
    :newest => a.year > b.year
    :best_status => a.status != b.status
      and policy.accepted_statuses.first_where(s => s == a.status or s == b.status) == a.status
    :most_data_sets => Set.of(a.data_sets).size > Set.of(b.data_sets).size
  }
}

fn decider(a: Paper, b: Paper, policy: Policy) -> Preference? {
  policy.preferences.first_where(
    p => is_better_by(p, a, b, policy) or is_better_by(p, b, a, policy)
  )
}

fn is_preferred(a: Paper, b: Paper, policy: Policy) -> Bool {
  if decider(a, b, policy) is some(p) { is_better_by(p, a, b, policy) } else { a.id < b.id }
}

fn is_only_one_pinned(a: Paper, b: Paper, policy: Policy) -> Bool {
  policy.pinned.has(a.id) and not policy.pinned.has(b.id)
}

pub fn goes_before(a: Paper, b: Paper, policy: Policy) -> Bool {
  is_only_one_pinned(a, b, policy)
    or (is_preferred(a, b, policy) and not is_only_one_pinned(b, a, policy))
}

// The word that `decided_by` has in JSON.
pub fn deciding_word(winner: Paper, loser: Paper, policy: Policy) -> Text? {
  if is_only_one_pinned(winner, loser, policy) { return "pinned" }
  Text(try decider(winner, loser, policy)?.name)
}

// The included papers that go before this one, and can't be averaged with it.
pub fn rivals(paper: Paper, papers: [Paper], policy: Policy) -> List<Paper> {
  papers.filter(
    other => goes_before(other, paper, policy)
      and other.data_sets.any(name => paper.data_sets.has(name))
      and not (other.correlations.has(paper.id) or paper.correlations.has(other.id))
      and is_included(other, papers, policy)
  )
}

pub fn is_included(paper: Paper, papers: [Paper], policy: Policy) -> Bool {
  is_eligible(paper, papers, policy) and rivals(paper, papers, policy).is_empty()
}

pub fn own_covariance(a: Paper, b: Paper) -> F64 {
  if a.id == b.id { return own_variance(a) }
  coefficient: F64 = a.correlations.get(b.id) else b.correlations.get(a.id) else 0.0
  coefficient * (own_variance(a) * own_variance(b)).sqrt()
}

pub fn size_of(source: Str, paper: Paper) -> F64 { paper.shared_uncertainties.get(source) else 0.0 }

fn covariance(a: Paper, b: Paper) -> F64 {
  var total = own_covariance(a, b)
  for source, size in a.shared_uncertainties { total += size * size_of(source, b) }
  total
}

// Adds up a[i] * b[j] * (the inverse covariance)[i][j], by Gauss-Jordan elimination.
fn weighted_product(measurements: [Measurement], a: [F64], b: [F64]) -> F64 {
  n = measurements.size
  var rows = measurements.map(x => measurements.map(y => covariance(x.paper, y.paper)))
  for i in 0..n { rows[i].push(b[i]) }
  for pivot in 0..n {
    for i in 0..n {
      if i == pivot { continue }
      factor = rows[i][pivot] / rows[pivot][pivot]
      for j in 0..=n { rows[i][j] -= factor * rows[pivot][j] }
    }
  }

  var total = 0.0
  for i in 0..n { total += a[i] * rows[i][n] / rows[i][i] }
  total
}

// The share of the last result's variance that the others don't explain. If the others' own
// correlations are possible, this is above 0 exactly when they all are.
pub fn own_share(measurements: [Measurement]) -> F64 {
  [.., last] = measurements else panic("there's a last result")
  others = measurements[..measurements.size - 1]
  shared_parts = others.map(other => covariance(other.paper, last.paper))
  1.0 - weighted_product(others, shared_parts, shared_parts) / variance(last.paper)
}

// Whether the others leave any of these results less than a billionth of its variance.
fn leave_one_nothing(measurements: [Measurement]) -> Bool {
  for at, measurement in measurements {
    others = measurements[..at] + measurements[at + 1..]
    if own_share(others + [measurement]) < 1e-9 { return true }
  }

  false
}

// Without sources, and with uncertainties of 1, the covariances are the supplied coefficients.
pub fn has_total_correlations(measurements: [Measurement]) -> Bool {
  bare = measurements.map(m => Measurement {
    paper: Paper { ..m.paper, uncertainties: [1.0], shared_uncertainties: Map() },
    value: m.value,
  })

  leave_one_nothing(measurements) or leave_one_nothing(bare)
}

// Returns the mean, its uncertainty and χ².
pub fn model_fit(measurements: [Measurement]) -> (F64, F64, F64) {
  ones = measurements.map(_ => 1.0)
  weight = weighted_product(measurements, ones, ones)
  mean = weighted_product(measurements, ones, measurements.map(m => F64(m.value))) / weight
  residuals = measurements.map(m => m.value - mean)
  (mean, 1.0 / weight.sqrt(), weighted_product(measurements, residuals, residuals))
}

fn plain_scale(measurements: [Measurement]) -> F64? {
  if measurements.size < 2 { return none }
  hundredths = 100.0 * (model_fit(measurements).2 / F64(measurements.size - 1)).sqrt()
  (if hundredths % 1.0 < 0.4999 { hundredths.floor() } else { hundredths.ceil() }) / 100.0
}

// The precise results if they have the larger factor, and otherwise all of them.
pub fn model_graded(measurements: [Measurement]) -> List<Measurement> {
  of_all = plain_scale(measurements) else return measurements
  squared_cutoff = 9.0 * F64(measurements.size) * model_fit(measurements).1.powi(2)
  precise = measurements.filter(m => variance(m.paper) / squared_cutoff < 1.0 + 1e-12)
  if plain_scale(precise) is some(of_precise) and of_precise > of_all { return precise }
  measurements
}

pub fn model_scale(measurements: [Measurement]) -> F64? { plain_scale(model_graded(measurements)) }

pub fn model_band(measurements: [Measurement], limits: BandLimits) -> Band {
  scale = model_scale(measurements) else return :ungraded
  if scale > limits.strained { return :discrepant }
  if scale > limits.consistent { :strained } else { :consistent }
}

pub fn model_weight(id: Str, included: [Measurement]) -> F64 {
  ones = included.map(_ => 1.0)
  only_it = included.map(m => if m.paper.id == id { 1.0 } else { 0.0 })
  weighted_product(included, only_it, ones) / weighted_product(included, ones, ones)
}

// These are sorted by id.
pub fn model_included(measurements: [Measurement], policy: Policy) -> List<Measurement> {
  papers = measurements.map(m => m.paper)
  measurements.filter(m => is_included(m.paper, papers, policy)).sorted_by(m => m.paper.id[..])
}

fn can_be_averaged(measurements: [Measurement]) -> Bool {
  for count in 1..=measurements.size {
    if has_total_correlations(measurements[..count]) { return false }
  }

  true
}

pub fn ids_of(measurements: [Measurement]) -> List<Text> { measurements.map(m => Text(m.paper.id)) }

pub fn model_pivotal(measurements: [Measurement], policy: Policy) -> List<Pivotal> {
  before = model_included(measurements, policy)
  var pivotal = List<Pivotal>()
  for at, id in ids_of(measurements) {
    var resubmitted = copy measurements
    resubmitted[at].paper.status = :retracted
    after = model_included(resubmitted, policy)
    var named = Pivotal {
      id,
      band_without: none,
      scale_factor_without: none,
      lets_in: ids_of(after).filter(other => not ids_of(before).has(other)),
      pushes_out: ids_of(before).filter(other => other != id and not ids_of(after).has(other)),
    }

    if can_be_averaged(after) {
      named.band_without = model_band(after, policy.band_limits)
      named.scale_factor_without = model_scale(after)
    }

    if named.band_without != model_band(before, policy.band_limits) { pivotal.push(named) }
  }

  pivotal.sorted_by(named => named.id[..])
}
