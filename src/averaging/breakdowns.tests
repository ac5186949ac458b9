import random
import ./averaging { Measurement, Report, review }
import ./fixtures { measured, published_only }
import ./generators { add_sources, random_measurements, random_policy, strengthen_correlations }

test "a breakdown follows the textbook formulas, in any unit" {
  unit = each(1.0, 1e-300, 1e300)
  var pair = [
    measured("muons", 0.0, 2.0 * unit, [("beam", 3.0 * unit)]),
    measured("electrons", 0.0, unit, [("beam", unit)]),
  ]
  pair[0].paper.correlations["electrons"] = 0.5
  breakdown = review(pair, published_only()).breakdown else panic("both are included")
  expect breakdown.weights is [first, second]
    and first.weight.is_near(9.0 / 7.0, 1e-12)
    and second.weight.is_near(-2.0 / 7.0, 1e-12)
  expect breakdown.sources is [beam]
    and beam.results == ["electrons", "muons"]
    and (beam.uncertainty / unit).is_near(3.0 / 7.0, 1e-12)
  expect (breakdown.unshared_uncertainty / unit).is_near(61.0.sqrt() / 7.0, 1e-12)
}

test "a lone result's parts are its own, however small one is beside another" {
  own = each(0.0, 1e-200, 1e-10)
  expect review([measured("a", 5.0, own, [("beam", -1.0)])], published_only()).breakdown
    == Breakdown {
      weights: [Weight { id: "a", weight: 1.0 }],
      sources: [SourcePart { name: "beam", uncertainty: 1.0, results: ["a"] }],
      unshared_uncertainty: own,
    }
}

test "a part is right even if a weight times a size would overflow" {
  pair = [
    measured("a", 0.0, 1e306, [("beam", 1.5e308)]),
    measured("b", 0.0, 1e306, [("beam", 1.6e308)]),
  ]
  breakdown = review(pair, published_only()).breakdown else panic("both are included")
  expect breakdown.weights[0].weight.is_near(1601.0 / 102.0, 1e-9)
  expect (breakdown.sources[0].uncertainty / 1e306).is_near(310.0 / 102.0, 1e-9)
}

fn expect_sums(report: Report, measurements: [Measurement]) {
  average = report.average else return
  breakdown = report.breakdown else panic("an average has a breakdown")
  values = Map.of(measurements, each => (Text(each.paper.id), each.value))
  expect breakdown.weights.sum(each => each.weight).is_near(1.0, 1e-9)
  expect breakdown.weights.sum(each => each.weight * values[each.id]).is_near(average.value, 1e-6)
  var total = breakdown.unshared_uncertainty
  for source in breakdown.sources { total = total.hypot(source.uncertainty) }

  // Nearly total correlations multiply round-off by up to a billion.
  expect (total / average.uncertainty).is_near(1.0, 1e-6)
}

// Gives every result one source, which may dwarf the rest. Returns whether there was an average.
fn try_common_source(edit rng: random.Rng) -> Bool {
  var measurements = random_measurements(edit rng)
  add_sources(edit measurements, edit rng)
  if rng.chance(0.5) { strengthen_correlations(edit measurements, edit rng) }
  size = rng.normal() * 10.0.powi(rng.between(-1, 5))
  for edit measurement in measurements { measurement.paper.shared_uncertainties["common"] = size }
  report = review(measurements, random_policy(edit rng)) catch :impossible_correlations(_) {
    return false
  }

  expect_sums(report, measurements)
  average = report.average else return false
  expect average.uncertainty >= size.abs() * (1.0 - 1e-9)
  true
}

test "the weights and the parts add up, and a common source is never averaged away" (seed: u32) {
  var rng = random.new(seed)
  _ = try_common_source(edit rng)
}

test "of a thousand fixed submissions with a common source, most are averaged, and all add up" {
  var rng = random.new(1), averaged = 0
  for _ in 0..1000 {
    if try_common_source(edit rng) { averaged += 1 }
  }

  expect averaged > 500
}
