// The rules about digits: how many count when uncertainties are compared, and what's lost when a
// value that was written in decimal is held as a float.
import printf
import ./measurements { Value }

// Two uncertainties that round to the same 12 digits differ by less than this fraction.
const widest_tie = 2e-11

// An uncertainty may be up to this many powers of ten below its value's magnitude.
const max_orders_below_value = 14

// A remainder below this fraction of its uncertainty is far too small to move a scale factor.
const negligible_fraction = 1e-12

// Rounds an uncertainty to the significant digits that count when it's compared with another.
pub fn to_12_digits(uncertainty: F64) -> F64 {
  claim never panics
  claim result >= 0.0 and result.bits() < 1 << 63

  // Only one that overflowed isn't written as a finite number.
  if printf.format_double(uncertainty, 'e', 11).to_float() is some(rounded)
      and rounded.is_finite() {
    rounded.abs()
  } else {
    F64.infinity()
  }
}

// Whether one uncertainty is larger than another. Two that round to the same 12 digits tie.
pub fn exceeds(uncertainty: F64, other: F64) -> Bool {
  if uncertainty <= other { return false }

  // Rounding is slow, so it's kept for those that are close enough to tie.
  uncertainty > other * (1.0 + widest_tie) or to_12_digits(uncertainty) != to_12_digits(other)
}

// Whether the digits that a float drops from the value could hide a disagreement.
pub fn is_too_precise(value: Value, uncertainty: F64) -> Bool {
  // Multiplying by a power of ten would add round-off, which could break an exact tie.
  (digits, place) = as_written(value)
  least_allowed = F64.from_decimal(digits.abs(), place - max_orders_below_value)
  exceeds(least_allowed, uncertainty)
}

// The value as it was written, minus its float. Both are taken to 31 digits, as whole numbers.
pub fn remainder_of(value: Value) -> F64 {
  (mantissa, exponent) = printf.format_double(value, 'e', 30).cut('e')
  last_place = (exponent?.to_int() else panic("a value is finite")) - 30
  held = i128.parse(mantissa.replace(".", "")) catch _ { panic("31 digits fit") }
  (digits, place) = as_written(value)
  var written = i128(digits)
  for _ in last_place..place { written *= 10 }
  "{written - held}e{last_place}".to_float() else panic("it's a number")
}

// Drops a negligible remainder. It would only stir the round-off of ordinary values, which decides
// the last digit of an average that's printed halfway.
pub fn unless_negligible(remainder: F64, uncertainty: F64) -> F64 {
  if remainder.abs() < negligible_fraction * uncertainty { 0.0 } else { remainder }
}

// The fewest digits that read as this value, and the power of ten that the last is worth. They're
// those that were written, if there were no more than 15.
fn as_written(value: Value) -> (Int, Int) { value.decimal_digits() else panic("a value is finite") }
