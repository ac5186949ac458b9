fn fit_with(chi_squared: F64, count: Size) -> Fit {
  Fit { value: 0.0, uncertainty: 0.5, chi_squared, count }
}

fn band_of(chi_squared: F64, count: Size) -> Band {
  grade(scale_factor(fit_with(chi_squared, count)), BandLimits {})
}

test "each band includes its limit" {
  expect band_of(0.0, 1) == :ungraded
  expect band_of(0.0, 2) == :consistent
  expect band_of(4.0, 5) == :consistent
  expect band_of(4.1, 5) == :strained
  expect band_of(16.0, 5) == :strained
  expect band_of(16.2, 5) == :discrepant
  expect band_of(F64.max_value(), 2) == :discrepant
}

test "round-off doesn't push a factor over a limit" {
  expect band_of(1.0 + 1e-9, 2) == :consistent
  expect grade(scale_factor(fit_with(1.21, 2)), BandLimits { consistent: 1.1 }) == :consistent
}

test "scatter widens the uncertainty, and never narrows it" {
  expect scaled_uncertainty(fit_with(18.0, 3)) == 1.5
  expect scaled_uncertainty(fit_with(0.1, 3)) == 0.5
  expect scaled_uncertainty(fit_with(0.0, 1)) == 0.5
}
