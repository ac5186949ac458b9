// Writes a report for a person to read.
import averaging { Average, Overlap, Pivotal, Preference, Reason, Report }
import printf

pub fn report_text(report: Report, unit: Str) -> Text {
  var included = List<Text>(), excluded = List<Text>()
  for entry in report.entries {
    match entry.verdict {
      :included => included.push(entry.id)
      :excluded(reason) => excluded.push("{entry.id}: {reason_text(reason)}")
    }
  }

  var lines: List<Text> = match report.average {
    some(average) => average_lines(average, unit)
    none => ["No average: nothing is included."]
  }

  lines += section("Included", included) + section("Excluded", excluded)
  if report.average is some(average) {
    lines += section("Removing one would change the band", average.pivotal.map(pivotal_text))
  }

  // Names come from the input, and mustn't be able to forge a line of the report.
  lines.map(line => printf.replace_control_chars(line) + "\n").join("")
}

fn section(title: Str, items: [Text]) -> List<Text> {
  var lines: List<Text> = ["", "{title} ({items.size})"]
  for item in items { lines.push("  {item}") }
  lines
}

fn average_lines(average: Average, unit: Str) -> List<Text> {
  plain = "Average: {quantity_text(average.value, average.uncertainty, unit)}"
  scale = average.scale_factor else return [plain, "Agreement: ungraded (a single result)"]
  var lines: List<Text> = [plain]
  if scale > 1.0 {
    lines.push("Scaled: {quantity_text(average.value, average.scaled_uncertainty, unit)}")
  }

  freedom = average.degrees_of_freedom.with_noun("degree", "degrees")
  details = "scale factor {scale.to_fixed(2)}, χ² {average.chi_squared.to_fixed(2)}"
  among: Text = if average.graded_on is some(ids) {
    ", among the {ids.size} most precise"
  } else {
    ""
  }

  lines.push("Agreement: {average.band.name} ({details} for {freedom} of freedom{among})")
  lines
}

fn pivotal_text(pivotal: Pivotal) -> Text {
  var line = "{pivotal.id}: {pivotal.band_without?.name else "no average"} without it"
  if pivotal.scale_factor_without is some(scale) { line += " (scale factor {scale.to_fixed(2)})" }
  if not pivotal.lets_in.is_empty() { line += "; lets in {pivotal.lets_in.join(", ")}" }
  if not pivotal.pushes_out.is_empty() { line += "; pushes out {pivotal.pushes_out.join(", ")}" }
  line
}

fn reason_text(reason: Reason) -> Text {
  match reason {
    :status_not_accepted(status) => "the policy doesn't accept the status '{status.name}'"
    :assumption_not_accepted(name) => "the policy doesn't accept the assumption '{name}'"
    :no_uncertainty => "it gives no uncertainty"
    :no_data_set => "it names no data set"
    :superseded(successor) => "superseded by {successor}"
    :overlaps(overlap) => overlap_text(overlap)
  }
}

fn overlap_text(overlap: Overlap) -> Text {
  merit = if overlap.decided_by is some(preference) {
    merit_text(preference)
  } else {
    "ties on the preferences and has the first id"
  }

  "shares '{overlap.data_set}' with {overlap.winner}, which {merit} (no correlation supplied)"
}

table merit_text(preference: Preference) -> Str {
  :smallest_uncertainty => "is more precise"
  :newest               => "is newer"
  :best_status          => "has a better status"
  :most_data_sets       => "uses more data sets"
}

// Shows at least two digits of the uncertainty, and the value to the same place.
fn quantity_text(value: F64, uncertainty: F64, unit: Str) -> Text {
  two_digits = printf.format_double(uncertainty, 'e', 1)
  last_place = exponent(two_digits) - 1
  numbers = if -12 <= last_place <= 6 {
    places = max(-last_place, 0)
    "{value.to_fixed(places)} ± {uncertainty.to_fixed(places)}"
  } else {
    "{scientific_text(value, last_place)} ± {two_digits}"
  }

  if unit.is_empty() { numbers } else { "{numbers} {unit}" }
}

// Writes a number with an exponent, down to the digit that's worth 10 to the power `last_place`.
fn scientific_text(number: F64, last_place: Int) -> Text {
  // A float has no more than 16 digits after its first.
  first_place = exponent(printf.format_double(number, 'e', 16))
  if number == 0.0 or first_place < last_place { return one_digit_text(number, last_place) }
  places = min(first_place - last_place, 16)
  written = printf.format_double(number, 'e', places)

  // Rounding up to a power of ten, as from 9.999 to 10.00, makes room for one more digit.
  if exponent(written) == first_place { return written }
  written.replace("e", if places == 0 { ".0e" } else { "0e" })
}

// Rounds a number that's smaller than 10 to the power `place`, to that or to 0.
fn one_digit_text(number: F64, place: Int) -> Text {
  digit = if number.abs() > F64.from_decimal(5, place - 1) { number.sign() } else { 0.0 }
  "{digit}e{if place < 0 { "-" } else { "+" }}{place.abs().zero_pad(2)}"
}

fn exponent(written: Str) -> Int {
  written.cut('e').1?.to_int() else panic("a finite number is written with an exponent")
}
