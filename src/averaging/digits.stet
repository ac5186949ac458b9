// What's lost when a value that was written in decimal is held as a float.
import printf
import ./measurements { Value }
import ./papers { to_12_digits }

// Whether the uncertainty is below 1e-14 of the value's magnitude, and doesn't tie with that to 12
// digits. The digits that a float drops could then hide a disagreement.
pub fn is_too_precise(value: Value, uncertainty: F64) -> Bool {
  // Multiplying by 1e-14 would add round-off, which could break an exact tie.
  (digits, place) = as_written(value)
  least = F64.from_decimal(digits.abs(), place - 14)
  uncertainty < least and to_12_digits(uncertainty) != to_12_digits(least)
}

// The value as it was written, minus its float. Both are taken to 31 digits, as whole numbers.
pub fn remainder_of(value: Value) -> F64 {
  (mantissa, exponent) = printf.format_double(value, 'e', 30).cut('e')
  last_place = (exponent?.to_int() else panic("a value is finite")) - 30
  held = i128.parse(mantissa.replace(".", "")) catch _ { panic("31 digits fit") }
  (digits, place) = as_written(value)
  var written = i128(digits)
  for _ in last_place..place { written *= 10 }
  "{written - held}e{last_place}".to_float() else panic("it's a number")
}

// The fewest digits that read as this value, and the power of ten that the last is worth. They're
// those that were written, if there were no more than 15.
fn as_written(value: Value) -> (Int, Int) { value.decimal_digits() else panic("a value is finite") }
