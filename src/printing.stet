// Writes a report for a person to read.
import averaging { Average, Breakdown, Decider, Overlap, Pivotal, Reason, Report, Weight }
import printf

pub fn report_text(report: Report, unit: Str) -> Text {
  var included = List<Text>(), excluded = List<Text>()
  for entry in report.entries {
    match entry.verdict {
      :included => included.push(entry.id)
      :excluded(reason) => excluded.push("{entry.id}: {reason_text(reason)}")
    }
  }

  var lines: List<Text> = match report.average {
    some(average) => average_lines(average, unit)
    none => ["No average: nothing is included."]
  }

  lines += section("Included", included) + section("Excluded", excluded)
  if report.average is some(average) {
    lines += section("Removing one would change the band", average.pivotal.map(pivotal_text))
    if report.breakdown is some(breakdown) {
      lines += breakdown_lines(breakdown, average.uncertainty, unit)
    }
  }

  // Names come from the input, and mustn't be able to forge a line of the report.
  lines.map(line => printf.replace_control_chars(line) + "\n").join("")
}

// `uncertainty` is the average's, unscaled.
fn breakdown_lines(breakdown: Breakdown, uncertainty: F64, unit: Str) -> List<Text> {
  // This is the place for a tenth of the uncertainty, which a float may be too coarse to hold.
  place = last_place_of(uncertainty) - 1
  var parts = breakdown.sources.map(source => {
    part = with_unit(value_text(source.uncertainty, place), unit)
    "{source.name}: {part} ({count_text(source.results.size, "result")})"
  })

  parts.push("unshared: {with_unit(value_text(breakdown.unshared_uncertainty, place), unit)}")
  weights = breakdown.weights.map(each => "{each.id}: {weight_text(each)}")
  section("Weights", weights) + section("Uncertainty by source", parts)
}

fn weight_text(weight: Weight) -> Text { decimal_text(weight.rounded(), 3) }

// Unlike `with_noun`, this writes no commas.
fn count_text(count: Size, noun: Str) -> Text {
  if count == 1 { "1 {noun}" } else { "{count} {noun}s" }
}

fn section(title: Str, items: [Text]) -> List<Text> {
  var lines: List<Text> = ["", "{title} ({items.size})"]
  for item in items { lines.push("  {item}") }
  lines
}

fn average_lines(average: Average, unit: Str) -> List<Text> {
  plain = "Average: {quantity_text(average.value, average.uncertainty, unit)}"
  scale = average.scale_factor else return [plain, "Agreement: ungraded (a single result)"]
  var lines: List<Text> = [plain]
  if scale > 1.0 {
    lines.push("Scaled: {quantity_text(average.value, average.scaled_uncertainty, unit)}")
  }

  freedom = count_text(average.degrees_of_freedom, "degree")
  details = "scale factor {scale.to_fixed(2)}, χ² {average.chi_squared.to_fixed(2)}"
  among: Text = if average.graded_on is some(ids) {
    ", among the {ids.size} most precise"
  } else {
    ""
  }

  lines.push("Agreement: {average.band.name} ({details} for {freedom} of freedom{among})")
  if average.large_negative_weights is some(ids) {
    lines.push("Caution: check the correlations, which give a weight below -1 to {ids.join(", ")}")
  }

  lines
}

fn pivotal_text(pivotal: Pivotal) -> Text {
  var line = "{pivotal.id}: {pivotal.band_without?.name else "no average"} without it"
  if pivotal.scale_factor_without is some(scale) { line += " (scale factor {scale.to_fixed(2)})" }
  if not pivotal.lets_in.is_empty() { line += "; lets in {pivotal.lets_in.join(", ")}" }
  if not pivotal.pushes_out.is_empty() { line += "; pushes out {pivotal.pushes_out.join(", ")}" }
  line
}

fn reason_text(reason: Reason) -> Text {
  match reason {
    :status_not_accepted(status) => "the policy doesn't accept the status '{status.name}'"
    :assumption_not_accepted(name) => "the policy doesn't accept the assumption '{name}'"
    :no_uncertainty => "it gives no uncertainty"
    :no_data_set => "it names no data set"
    :superseded(successor) => "superseded by {successor}"
    :overlaps(overlap) => overlap_text(overlap)
  }
}

fn overlap_text(overlap: Overlap) -> Text {
  merit = if overlap.decided_by is some(decider) {
    merit_text(decider)
  } else {
    "ties on the preferences and has the first id"
  }

  "shares '{overlap.data_set}' with {overlap.winner}, which {merit} (no correlation supplied)"
}

table merit_text(decider: Decider) -> Str {
  :pinned               => "is pinned"
  :smallest_uncertainty => "is more precise"
  :newest               => "is newer"
  :best_status          => "has a better status"
  :most_data_sets       => "uses more data sets"
}

// Shows at least two digits of the uncertainty, and the value to the same place.
fn quantity_text(value: F64, uncertainty: F64, unit: Str) -> Text {
  place = last_place_of(uncertainty)
  error = fixed_text(uncertainty, place) else two_digit_text(uncertainty)
  with_unit("{value_text(value, place)} ± {error}", unit)
}

fn with_unit(numbers: Str, unit: Str) -> Text {
  if unit.is_empty() { numbers } else { "{numbers} {unit}" }
}

fn two_digit_text(number: F64) -> Text { printf.format_double(number, 'e', 1) }

// The power of ten that an uncertainty's second digit is worth.
fn last_place_of(uncertainty: F64) -> Int { exponent(two_digit_text(uncertainty)) - 1 }

fn value_text(value: F64, last_place: Int) -> Text {
  fixed_text(value, last_place) else scientific_text(value, last_place)
}

// Returns none if that place is far enough from the point to need an exponent.
fn fixed_text(number: F64, last_place: Int) -> Text? {
  if -12 <= last_place <= 6 { decimal_text(number, max(-last_place, 0)) } else { none }
}

// Unlike `to_fixed`, this gives no minus sign to a number that shows as zero.
fn decimal_text(number: F64, places: Int) -> Text {
  written = number.to_fixed(places)
  if written.to_float() == 0.0 { written.trim_prefix("-") } else { written }
}

// Writes a number with an exponent, down to the digit that's worth 10 to the power `last_place`.
fn scientific_text(number: F64, last_place: Int) -> Text {
  // A float has no more than 16 digits after its first.
  first_place = exponent(printf.format_double(number, 'e', 16))
  if number == 0.0 or first_place < last_place { return one_digit_text(number, last_place) }
  places = min(first_place - last_place, 16)
  written = printf.format_double(number, 'e', places)

  // Rounding up to a power of ten, as from 9.999 to 10.00, makes room for one more digit.
  if exponent(written) == first_place { return written }
  written.replace("e", if places == 0 { ".0e" } else { "0e" })
}

// Rounds a number that's smaller than 10 to the power `place`, to that or to 0.
fn one_digit_text(number: F64, place: Int) -> Text {
  digit = if number.abs() > F64.from_decimal(5, place - 1) { number.sign() } else { 0.0 }
  "{digit}e{if place < 0 { "-" } else { "+" }}{place.abs().zero_pad(2)}"
}

fn exponent(written: Str) -> Int {
  written.cut('e').1?.to_int() else panic("a finite number is written with an exponent")
}
