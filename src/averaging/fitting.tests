import random

// Makes a sample of (value, uncertainty) pairs, with the same correlation between every two.
fn sample(pairs: [(F64, F64)], correlation: F64 = 0.0) -> Sample {
  readings = pairs.map(((value, uncertainty)) => Reading { value, uncertainty })
  Sample.new(readings, (_, _) => correlation)
}

fn is_close(a: F64, b: F64) -> Bool { a.is_near(b, 1e-12 * b.abs()) }

test "independent readings are weighted by their inverse variances, in any unit" {
  unit = each(1.0, 1e-200, 1e200)
  fit = sample([(10.0 * unit, 3.0 * unit), (20.0 * unit, 4.0 * unit)]).fit()
  expect is_close(fit.value, 13.6 * unit)
  expect is_close(fit.uncertainty, 2.4 * unit)
  expect is_close(fit.chi_squared, 4.0)
}

test "one reading is its own average" {
  expect sample([(0.1, 0.3)]).fit()
    == Fit { value: 0.1, uncertainty: 0.3, chi_squared: 0.0, count: 1 }
}

test "two correlated readings follow the textbook formula" {
  rho = each(-0.9, 0.3, 0.5, 0.95)
  fit = sample([(10.0, 1.0), (13.0, 2.0)], rho).fit()
  variance_of_difference = 5.0 - 4.0 * rho
  expect is_close(fit.value, 10.0 + 3.0 * (1.0 - 2.0 * rho) / variance_of_difference)
  expect is_close(fit.uncertainty, (4.0 * (1.0 - rho * rho) / variance_of_difference).sqrt())
  expect is_close(fit.chi_squared, 9.0 / variance_of_difference)
}

test "saying that a reading is independent changes no digit" {
  var readings =
    List.filled_by(4, at => Reading { value: F64(at * at), uncertainty: F64(at) + 0.3 })
  lone = each(0..4)
  plain = Sample.new(readings, (a, b) => if a == lone or b == lone { 0.0 } else { 0.7 })
  readings[lone].is_independent = true
  quick = Sample.new(readings, (a, b) => if a == lone or b == lone { 0.0 } else { 0.7 })
  expect quick.fit() == plain.fit()
}

test "values that agree to twelve digits keep their differences" {
  fit = sample([(1e12, 3.0), (1e12 + 10.0, 4.0)]).fit()
  expect is_close(fit.chi_squared, 4.0)
}

test "remainders count in the value and in χ², unless they're negligible" {
  var pair = [
    Reading { value: 1.0, remainder: 1e-16, uncertainty: 1e-14 },
    Reading { value: 1.0 + 2.0 * F64.epsilon(), remainder: -1e-16, uncertainty: 2e-14 },
  ]
  fit = Sample.new(pair, (_, _) => 0.0).fit()
  expect fit.value == 1.0 + F64.epsilon()
  expect is_close(fit.chi_squared, (2.0 * F64.epsilon() - 2e-16).powi(2) / 5e-28)

  for edit reading in pair { reading.uncertainty = 0.001 }
  expect Sample.new(pair, (_, _) => 0.0).fit()
    == sample(pair.map(each => (each.value, 0.001))).fit()
}

test "correlations that no errors could have, or that leave nothing to average, are refused" {
  three = [(1.0, 1.0), (2.0, 1.0), (3.0, 1.0)]
  expect sample(three, each(1.0, -1.0)) fails :impossible_correlations(1)
  expect sample(three, each(-0.5, -0.6)) fails :impossible_correlations(2)
  expect sample(three, each(-0.499, 0.999999)).fit().value.is_near(2.0, 1e-6)
}

test "a result that a float can't hold is refused" {
  expect sample([(1e300, 1e-300), (-1e300, 1e-300)]).fit() fails :overflow
}

test "a correlation is total once it leaves less than a billionth of a variance" {
  pair = [(1.0, 1.0), (3.0, 1.0)]
  expect sample(pair, 1.0 - 0.6e-9).fit().value.is_near(2.0, 1e-6)
  expect sample(pair, 1.0 - 0.4e-9) fails :impossible_correlations(1)
}

// The third error is exactly a multiple of the difference between the first two.
test "round-off doesn't let total correlations through" {
  correlations = [[1.0, 0.0], [0.9999999838, 1.0], [0.00009, -0.00009]]
  readings = List.filled(3, Reading { value: 0.0, uncertainty: 1.0 })
  expect Sample.new(readings, (a, b) => correlations[a][b]) fails :impossible_correlations(2)
}

// Draws errors that are mixed from fewer sources than there are errors, so their correlations are
// total. Each is a unit vector, and many are nearly alike.
fn dependent_errors(edit rng: random.Rng) -> List<List<F64>> {
  strengths = List.filled_by(rng.between(2, 5), _ => 0.1.pow(5.0 * rng.float()))
  List.filled_by(strengths.size + 1, _ => {
    parts = strengths.map(strength => strength * rng.normal())
    length = parts.sum(part => part * part).sqrt()
    parts.map(part => part / length)
  })
}

// Whether the errors are accepted, once each is given this share of its variance to itself.
fn are_accepted(errors: [List<F64>], own_share: F64) -> Bool {
  readings = errors.map(_ => Reading { value: 0.0, uncertainty: 1.0 })
  _ = Sample.new(readings, (a, b) => (1.0 - own_share) * dot(errors[a], errors[b])) catch _ {
    return false
  }

  true
}

test "correlations are refused if they're total or contradictory, whichever reading comes first" {
  var rng = random.new(1)
  for _ in 0..1000 {
    errors = dependent_errors(edit rng)
    expect not are_accepted(errors, -1e-15) and not are_accepted(errors, 0.0)
    expect are_accepted(errors, 2e-9)
    borderline = 0.1.pow(9.0 + 4.0 * rng.float())
    expect are_accepted(errors, borderline) == are_accepted(errors.reversed(), borderline)
  }
}
