// Compares whole reviews of random submissions with a slow model, which calls none of the library.
import random
import ./averaging {
  Band, BandLimits, Measurement, Overlap, Paper, Policy, Preference, Status, Uncertainty, Verdict,
  review,
}

// Everything comes from a few choices, so that ties, overlaps and chains are common.
fn random_measurements(edit rng: random.Rng) -> List<Measurement> {
  var ids: List<Text> = ["a", "b", "c", "d", "e", "f", "g", "h", "i"]
  rng.shuffle(edit ids)
  ids.truncate(rng.below(10))
  var measurements = List<Measurement>()
  for at, id in ids {
    var paper = Paper {
      id,
      year: 2020 + rng.below(3),
      status: Status.all[if rng.chance(0.7) { rng.below(2) } else { rng.below(5) }],
      uncertainties: [F64(rng.below(5)), F64(rng.below(5))],
      data_sets: [],
    }

    for _ in 0..rng.below(8).ceil_div(3) { paper.data_sets.push("run {rng.below(9)}") }
    if rng.chance(0.2) {
      paper.assumptions.push(if rng.chance(0.5) { "safe" } else { "bold" })
    }

    for earlier in ids[..at] {
      if rng.chance(0.1) { paper.replaces.push(earlier) }

      // Eight of these add up to less than 1, so the correlations are always possible.
      if rng.chance(0.5) { paper.correlations[earlier] = 0.24 * rng.float() - 0.12 }
    }

    measurements.push(Measurement { paper, value: 80.0 + 5.0 * rng.normal() })
  }

  rng.shuffle(edit measurements)
  measurements
}

fn random_policy(edit rng: random.Rng) -> Policy {
  statuses: List<Status> = [:published, :accepted, :preprint, :conference]
  Policy {
    accepted_statuses: rng.sample(statuses, rng.between(2, 4)),
    accepted_assumptions: ["safe"],
    preferences: rng.sample(Preference.all, rng.below(5)),
    band_limits: BandLimits { consistent: 1.0, strained: 1.5 },
  }
}

fn variance(paper: Paper) -> F64 { paper.uncertainties.sum(part => part * part) }

fn passes(paper: Paper, policy: Policy) -> Bool {
  policy.accepted_statuses.has(paper.status)
    and not paper.assumptions.has("bold")
    and variance(paper) > 0.0
    and paper.data_sets.size > 0
}

fn replaces(later: Paper, earlier: Paper, papers: [Paper]) -> Bool {
  papers.any(
    middle => later.replaces.has(middle.id)
      and (middle.id == earlier.id or replaces(middle, earlier, papers))
  )
}

fn is_eligible(paper: Paper, papers: [Paper], policy: Policy) -> Bool {
  passes(paper, policy)
    and not papers.any(later => passes(later, policy) and replaces(later, paper, papers))
}

fn is_better_by(preference: Preference, a: Paper, b: Paper, policy: Policy) -> Bool {
  match preference {
    :smallest_uncertainty => variance(a) < variance(b)
    :newest => a.year > b.year
    :best_status => a.status != b.status
      and policy.accepted_statuses.first_where(s => s == a.status or s == b.status) == a.status
    :most_data_sets => Set.of(a.data_sets).size > Set.of(b.data_sets).size
  }
}

fn decider(a: Paper, b: Paper, policy: Policy) -> Preference? {
  policy.preferences.first_where(
    p => is_better_by(p, a, b, policy) or is_better_by(p, b, a, policy)
  )
}

fn is_preferred(a: Paper, b: Paper, policy: Policy) -> Bool {
  if decider(a, b, policy) is some(p) { is_better_by(p, a, b, policy) } else { a.id < b.id }
}

fn is_included(paper: Paper, papers: [Paper], policy: Policy) -> Bool {
  is_eligible(paper, papers, policy)
    and not papers.any(
      other => is_preferred(other, paper, policy)
        and other.data_sets.any(name => paper.data_sets.has(name))
        and not (other.correlations.has(paper.id) or paper.correlations.has(other.id))
        and is_included(other, papers, policy)
    )
}

fn expect_true_verdict(paper: Paper, verdict: Verdict, papers: [Paper], policy: Policy) {
  expect (verdict is :included) == is_included(paper, papers, policy)
  match verdict {
    :included => {}
    :excluded(:superseded(id)) => expect papers.any(
      later => later.id == id and passes(later, policy) and replaces(later, paper, papers)
    )
    :excluded(:overlaps(overlap)) => {
      expect is_eligible(paper, papers, policy)
      expect papers.any(
        winner => winner.id == overlap.winner
          and is_included(winner, papers, policy)
          and is_preferred(winner, paper, policy)
          and decider(winner, paper, policy) == overlap.decided_by
      )
    }
    :excluded(_) => expect not passes(paper, policy)
  }
}

fn covariance(a: Paper, b: Paper) -> F64 {
  if a.id == b.id { return variance(a) }
  coefficient: F64 = a.correlations.get(b.id) else b.correlations.get(a.id) else 0.0
  coefficient * (variance(a) * variance(b)).sqrt()
}

// Adds up a[i] * b[j] * (the inverse covariance)[i][j], by Gauss-Jordan elimination.
fn weighted_product(measurements: [Measurement], a: [F64], b: [F64]) -> F64 {
  n = measurements.size
  var rows = measurements.map(x => measurements.map(y => covariance(x.paper, y.paper)))
  for i in 0..n { rows[i].push(b[i]) }
  for pivot in 0..n {
    for i in 0..n {
      if i == pivot { continue }
      factor = rows[i][pivot] / rows[pivot][pivot]
      for j in 0..=n { rows[i][j] -= factor * rows[pivot][j] }
    }
  }

  var total = 0.0
  for i in 0..n { total += a[i] * rows[i][n] / rows[i][i] }
  total
}

// Returns the mean, its uncertainty and χ².
fn model_fit(measurements: [Measurement]) -> (F64, F64, F64) {
  ones = measurements.map(_ => 1.0)
  weight = weighted_product(measurements, ones, ones)
  mean = weighted_product(measurements, ones, measurements.map(m => F64(m.value))) / weight
  residuals = measurements.map(m => m.value - mean)
  (mean, 1.0 / weight.sqrt(), weighted_product(measurements, residuals, residuals))
}

fn model_band(measurements: [Measurement]) -> Band {
  if measurements.size < 2 { return :ungraded }
  scale = (model_fit(measurements).2 / F64(measurements.size - 1)).sqrt()
  if scale < 1.005 { :consistent } else if scale < 1.505 { :strained } else { :discrepant }
}

test "a review matches the model" (seed: u32) {
  var rng = random.new(seed)
  measurements = random_measurements(edit rng)
  policy = random_policy(edit rng)
  papers = measurements.map(m => m.paper)
  report = review(measurements, policy)
  expect report.entries.size == papers.size
  for at, paper in papers {
    expect_true_verdict(paper, report.entries[at].verdict, papers, policy)
  }

  included = measurements.filter(m => is_included(m.paper, papers, policy))
  expect (report.average is none) == included.is_empty()
  average = report.average else return
  (mean, uncertainty, chi_squared) = model_fit(included)
  expect average.value.is_near(mean, 1e-9)
  expect average.uncertainty.is_near(uncertainty, 1e-9)
  expect average.chi_squared.is_near(chi_squared, 1e-9)
  expect average.degrees_of_freedom == included.size - 1
  expect average.band == model_band(included)

  var pivotal = List<(Text, Band)>()
  for at, measurement in included {
    band = model_band(included[..at] + included[at + 1..])
    if band != average.band { pivotal.push((measurement.paper.id, band)) }
  }

  expect average.pivotal.map(p => (p.id, p.band_without)) == pivotal.sorted_by(p => p.0[..])
}

test "the order of submission changes no verdict and no number" (seed: u32) {
  var rng = random.new(seed)
  var measurements = random_measurements(edit rng)
  policy = random_policy(edit rng)
  before = review(measurements, policy)
  rng.shuffle(edit measurements)
  after = review(measurements, policy)
  expect after.average == before.average
  expect after.entries.sorted_by(e => e.id[..]) == before.entries.sorted_by(e => e.id[..])
}

test "the random submissions reach every band and every kind of verdict" {
  var rng = random.new(1), bands = Set<Band>(), verdicts = List<Verdict>()
  for _ in 0..200 {
    report = review(random_measurements(edit rng), random_policy(edit rng))
    if report.average is some(average) { bands.add(average.band) }
    for entry in report.entries { verdicts.push(entry.verdict) }
  }

  expect bands.size == Band.all.size
  expect verdicts.count(v => v is :excluded(:superseded(_))) >= 20
  for decided_by in Preference.all {
    expect verdicts.any(
      v => v is :excluded(:overlaps(overlap)) and overlap.decided_by == decided_by
    )
  }
}
