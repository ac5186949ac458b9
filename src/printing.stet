// Writes a report for a person to read.
import averaging { Average, Breakdown, Decider, Overlap, Pivotal, Reason, Report, Weight }
import printf
import ./notation {
  count_text, last_place_of, plain_decimal, plain_or_scientific, quantity_text, with_unit,
}

pub fn report_text(report: Report, unit: Str) -> Text {
  var included = List<Text>(), excluded = List<Text>()
  for entry in report.entries {
    match entry.verdict {
      :included => included.push(entry.id)
      :excluded(reason) => excluded.push("{entry.id}: {reason_text(reason)}")
    }
  }

  var lines: List<Text> = match report.average {
    some(average) => average_lines(average, unit)
    none => ["No average: nothing is included."]
  }

  lines += section("Included", included) + section("Excluded", excluded)
  if report.average is some(average) {
    lines += section("Removing one would change the band", average.pivotal.map(pivotal_text))
    if report.breakdown is some(breakdown) {
      lines += breakdown_lines(breakdown, average.uncertainty, unit)
    }
  }

  // Names come from the input, and mustn't be able to forge a line of the report.
  lines.map(line => printf.replace_control_chars(line) + "\n").join("")
}

// `uncertainty` is the average's, unscaled.
fn breakdown_lines(breakdown: Breakdown, uncertainty: F64, unit: Str) -> List<Text> {
  // This is the place for a tenth of the uncertainty, which a float may be too coarse to hold.
  place = last_place_of(uncertainty) - 1
  var parts = breakdown.sources.map(source => {
    part = with_unit(plain_or_scientific(source.uncertainty, place), unit)
    "{source.name}: {part} ({count_text(source.results.size, "result")})"
  })

  unshared = with_unit(plain_or_scientific(breakdown.unshared_uncertainty, place), unit)
  parts.push("unshared: {unshared}")
  weights = breakdown.weights.map(each => "{each.id}: {weight_text(each)}")
  section("Weights", weights) + section("Uncertainty by source", parts)
}

fn weight_text(weight: Weight) -> Text { plain_decimal(weight.rounded(), last_place: -3) }

fn section(title: Str, items: [Text]) -> List<Text> {
  var lines: List<Text> = ["", "{title} ({items.size})"]
  for item in items { lines.push("  {item}") }
  lines
}

fn average_lines(average: Average, unit: Str) -> List<Text> {
  plain = "Average: {quantity_text(average.value, average.uncertainty, unit)}"
  scale = average.scale_factor else return [plain, "Agreement: ungraded (a single result)"]
  var lines: List<Text> = [plain]
  if scale > 1.0 {
    lines.push("Scaled: {quantity_text(average.value, average.scaled_uncertainty, unit)}")
  }

  freedom = count_text(average.degrees_of_freedom, "degree")
  details = "scale factor {scale.to_fixed(2)}, χ² {average.chi_squared.to_fixed(2)}"
  among: Text = if average.graded_on is some(ids) {
    ", among the {ids.size} most precise"
  } else {
    ""
  }

  lines.push("Agreement: {average.band.name} ({details} for {freedom} of freedom{among})")
  if average.large_negative_weights is some(ids) {
    lines.push("Caution: check the correlations, which give a weight below -1 to {ids.join(", ")}")
  }

  lines
}

fn pivotal_text(pivotal: Pivotal) -> Text {
  var line = "{pivotal.id}: {pivotal.band_without?.name else "no average"} without it"
  if pivotal.scale_factor_without is some(scale) { line += " (scale factor {scale.to_fixed(2)})" }
  if not pivotal.lets_in.is_empty() { line += "; lets in {pivotal.lets_in.join(", ")}" }
  if not pivotal.pushes_out.is_empty() { line += "; pushes out {pivotal.pushes_out.join(", ")}" }
  line
}

fn reason_text(reason: Reason) -> Text {
  match reason {
    :status_not_accepted(status) => "the policy doesn't accept the status '{status.name}'"
    :assumption_not_accepted(name) => "the policy doesn't accept the assumption '{name}'"
    :no_uncertainty => "it gives no uncertainty"
    :no_data_set => "it names no data set"
    :superseded(successor) => "superseded by {successor}"
    :overlaps(overlap) => overlap_text(overlap)
  }
}

fn overlap_text(overlap: Overlap) -> Text {
  merit = if overlap.decided_by is some(decider) {
    merit_text(decider)
  } else {
    "ties on the preferences and has the first id"
  }

  "shares '{overlap.data_set}' with {overlap.winner}, which {merit} (no correlation supplied)"
}

table merit_text(decider: Decider) -> Str {
  :pinned               => "is pinned"
  :smallest_uncertainty => "is more precise"
  :newest               => "is newer"
  :best_status          => "has a better status"
  :most_data_sets       => "uses more data sets"
}
