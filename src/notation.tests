test "a value is shown to the second digit of its uncertainty" {
  expect quantity_text(80.36921, 0.01333, "GeV") == "80.369 ± 0.013 GeV"
  expect quantity_text(-1.23456, 0.0999, "") == "-1.23 ± 0.10"
  expect quantity_text(80369.2, 133.3, "MeV") == "80369 ± 133 MeV"
  expect quantity_text(0.51099895, 1.5e-10, "MeV") == "0.51099895000 ± 0.00000000015 MeV"
  expect quantity_text(9.1093837139e-31, 2.8e-40, "kg") == "9.1093837139e-31 ± 2.8e-40 kg"
  expect quantity_text(2.5e20, 1e19, "") == "2.50e+20 ± 1.0e+19"
}

test "a value just under a power of ten is shown to its uncertainty's place" {
  expect quantity_text(9.96e20, 1.2e17, "") == "9.9600e+20 ± 1.2e+17"
  expect quantity_text(9.99999e20, 1.2e17, "") == "1.00000e+21 ± 1.2e+17"
  expect quantity_text(-9.7e16, 1.2e17, "") == "-1.0e+17 ± 1.2e+17"
}

test "a null result is shown to its uncertainty's place" {
  expect quantity_text(0.0, 1.1e-26, "e cm") == "0e-27 ± 1.1e-26 e cm"
  expect quantity_text(1.4e-42, 1.1e-26, "e cm") == "0e-27 ± 1.1e-26 e cm"
  expect quantity_text(-7e6, 1.1e8, "") == "-1e+07 ± 1.1e+08"
}

test "a value and its uncertainty read back as shown, in any unit" (
  digits: i32,
  error_digits: u8,
  power: i8,
) {
  scale = 10.0.powi(power)
  value = F64(digits) * scale
  uncertainty = (F64(error_digits) + 0.7) * scale
  [shown_value, shown_error] = quantity_text(value, uncertainty, "").split_text(" ± ").list() else {
    panic("there's a number on each side of the ±")
  }

  // Half of the second digit's place is at most a twentieth of a number.
  expect shown_value.to_float() is some(shown) and shown.is_near(value, 0.051 * uncertainty)
  expect shown_error.to_float() is some(shown) and shown.is_near(uncertainty, 0.051 * uncertainty)
}

// The power of ten that a written number's last digit is worth.
fn place_of_last_digit(written: Str) -> Int {
  (digits, power) = written.cut('e')
  (power?.to_int() else 0) - (digits.cut('.').1?.size else 0)
}

test "a value ends at the same place as its uncertainty, however much smaller it is" (
  digits: i16,
  error_digits: u8,
  power: i8,
) {
  value = F64.from_decimal(digits, Int(power) - each(0..8))
  uncertainty = F64.from_decimal(Int(error_digits) + 1, power)
  (shown_value, some(shown_error)) = quantity_text(value, uncertainty, "").cut_text(" ± ") else {
    panic("there's a number on each side of the ±")
  }

  place = place_of_last_digit(shown_error)
  expect place_of_last_digit(shown_value) == place
  expect shown_value.to_float() is some(shown) and shown.is_near(value, 0.501 * 10.0.powi(place))
}

test "a value has a minus sign exactly when it shows as below zero" (digits: i16) {
  power = each(-16..=10)
  for smaller in 0..9 {
    text = quantity_text(F64.from_decimal(digits, power - smaller), F64.from_decimal(1, power), "")
    expect text.cut(' ').0.to_float() is some(shown) and text.starts_with("-") == (shown < 0.0)
  }
}

test "any finite numbers can be shown" (value: F64, uncertainty: F64) {
  if value.is_finite() and uncertainty.is_finite() {
    expect quantity_text(value, uncertainty.abs(), "").contains(" ± ")
  }
}
