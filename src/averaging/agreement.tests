fn fit_with(chi_squared: F64, count: Size) -> Fit {
  Fit { value: 0.0, uncertainty: 0.5, chi_squared, count }
}

fn band_of(chi_squared: F64, count: Size) -> Band {
  grade(scale_factor(fit_with(chi_squared, count)), BandLimits {})
}

test "each band includes its limit" {
  expect band_of(0.0, 1) == :ungraded
  expect band_of(0.0, 2) == :consistent
  expect band_of(4.0, 5) == :consistent
  expect band_of(4.1, 5) == :strained
  expect band_of(16.0, 5) == :strained
  expect band_of(16.2, 5) == :discrepant
  expect band_of(F64.max_value(), 2) == :discrepant
}

test "round-off doesn't push a factor over a limit" {
  expect band_of(1.0 + 1e-9, 2) == :consistent
  expect grade(scale_factor(fit_with(1.21, 2)), BandLimits { consistent: 1.1 }) == :consistent
}

test "scatter widens the uncertainty, and never narrows it" {
  expect scaled_uncertainty(0.5, scale_factor(fit_with(18.0, 3))) == 1.5
  expect scaled_uncertainty(0.5, scale_factor(fit_with(0.1, 3))) == 0.5
  expect scaled_uncertainty(0.5, scale_factor(fit_with(0.0, 1))) == 0.5
}

test "an uncertainty is precise up to the cutoff, to 12 digits and in any unit" (power: i8) {
  // The cutoff is 6 times the fit's uncertainty, so it's 1.02, 3 or 9.6.
  hundredths = each(17, 50, 160)
  fit = Fit { ..fit_with(0.0, 4), uncertainty: F64.from_decimal(hundredths, power - 2) }
  for excess in [-1000, -1, 0, 1, 4, 6, 10, 1000] {  // in the 13th digit
    uncertainty = F64.from_decimal(6 * hundredths * 10_000_000_000 + excess, power - 12)
    expect is_within_cutoff(uncertainty, fit) == (excess < 5)
  }
}
