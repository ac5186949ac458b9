import random

test "an uncertainty is too precise below 1e-14 of its value, to 12 digits and in any unit" (
  power: i8,
) {
  leading = each(2, -3, 9)
  value = F64.from_decimal(leading, 2 * Int(power))
  for shortfall in [-1000, -1, 0, 1, 4, 6, 10, 1000] {  // in the 13th digit
    uncertainty = F64.from_decimal(leading.abs() * 10.pow(12) - shortfall, 2 * Int(power) - 26)
    expect is_too_precise(value, uncertainty) == (shortfall > 5)
  }
}

test "exactly 1e-14 of a value is accepted, even if its 13th digit is a final 5" {
  var rng = random.new(1)
  for _ in 0..1000 {
    digits = rng.between(10.pow(11), 10.pow(12) - 1) * 10 + 5
    place = rng.between(-300, 290)
    expect not is_too_precise(F64.from_decimal(digits, place), F64.from_decimal(digits, place - 14))
  }
}

test "no uncertainty is too precise for a value of 0" {
  expect not is_too_precise(each(0.0, -0.0), 5e-324)
}

// These come from exact fractions.
test "a remainder is what reading a value as a float took from it" {
  (value, exact) = each(
    (0.0, 0.0),
    (0.5, 0.0),
    (0.1, -5.551115123125783e-18),
    (-1.0072764665789, 2.0465425768634306e-17),
    (1e23, 8388608.0),
    (1.7976931348623157e308, -8.145274237317043e290),
    (5e-324, 0.0),
  )
  expect remainder_of(value).is_near(exact, 1e-12 * exact.abs())
}

test "any value has a remainder, which is less than a float's last place" (value: Value) {
  expect remainder_of(value).abs() <= value.abs() * F64.epsilon()
}
