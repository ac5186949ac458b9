// Writes the numbers in a report. A place is the power of ten that a digit is worth.
import printf

// Shows at least two digits of the uncertainty, and the value to the same place.
pub fn quantity_text(value: F64, uncertainty: F64, unit: Str) -> Text {
  place = last_place_of(uncertainty)
  error = if needs_exponent(place) {
    scientific_two_digits(uncertainty)
  } else {
    plain_decimal(uncertainty, place)
  }

  with_unit("{plain_or_scientific(value, place)} ± {error}", unit)
}

pub fn with_unit(numbers: Str, unit: Str) -> Text {
  if unit.is_empty() { numbers } else { "{numbers} {unit}" }
}

// Unlike `with_noun`, this writes no commas.
pub fn count_text(count: Size, noun: Str) -> Text {
  if count == 1 { "1 {noun}" } else { "{count} {noun}s" }
}

// The place of an uncertainty's second digit.
pub fn last_place_of(uncertainty: F64) -> Int { exponent(scientific_two_digits(uncertainty)) - 1 }

pub fn plain_or_scientific(number: F64, last_place: Int) -> Text {
  if needs_exponent(last_place) { return scientific(number, last_place) }
  plain_decimal(number, last_place)
}

fn needs_exponent(last_place: Int) -> Bool { not (-12 <= last_place <= 6) }

// Writes a number with no exponent, down to `last_place` or to its units if those are finer. Unlike
// `to_fixed`, this gives no minus sign to a number that shows as zero.
pub fn plain_decimal(number: F64, last_place: Int) -> Text {
  written = number.to_fixed(max(-last_place, 0))
  if written.to_float() == 0.0 { written.trim_prefix("-") } else { written }
}

// Writes a number with an exponent, down to `last_place`.
fn scientific(number: F64, last_place: Int) -> Text {
  // A float has no more than 16 digits after its first.
  first_place = exponent(printf.format_double(number, 'e', 16))
  if number == 0.0 or first_place < last_place { return scientific_one_digit(number, last_place) }
  places = min(first_place - last_place, 16)
  written = printf.format_double(number, 'e', places)

  // Rounding up to a power of ten, as from 9.999 to 10.00, makes room for one more digit.
  if exponent(written) == first_place { return written }
  written.replace("e", if places == 0 { ".0e" } else { "0e" })
}

// Rounds a number that's smaller than 10 to the power `place`, to that or to 0.
fn scientific_one_digit(number: F64, place: Int) -> Text {
  digit = if number.abs() > F64.from_decimal(5, place - 1) { number.sign() } else { 0.0 }
  "{digit}e{if place < 0 { "-" } else { "+" }}{place.abs().zero_pad(2)}"
}

fn scientific_two_digits(number: F64) -> Text { printf.format_double(number, 'e', 1) }

fn exponent(written: Str) -> Int {
  written.cut('e').1?.to_int() else panic("a finite number is written with an exponent")
}
