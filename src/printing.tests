import averaging { Band, Entry, Pivotal, SourcePart }

test "a value is shown to the second digit of its uncertainty" {
  expect quantity_text(80.36921, 0.01333, "GeV") == "80.369 ± 0.013 GeV"
  expect quantity_text(-1.23456, 0.0999, "") == "-1.23 ± 0.10"
  expect quantity_text(80369.2, 133.3, "MeV") == "80369 ± 133 MeV"
  expect quantity_text(0.51099895, 1.5e-10, "MeV") == "0.51099895000 ± 0.00000000015 MeV"
  expect quantity_text(9.1093837139e-31, 2.8e-40, "kg") == "9.1093837139e-31 ± 2.8e-40 kg"
  expect quantity_text(2.5e20, 1e19, "") == "2.50e+20 ± 1.0e+19"
}

test "a value just under a power of ten is shown to its uncertainty's place" {
  expect quantity_text(9.96e20, 1.2e17, "") == "9.9600e+20 ± 1.2e+17"
  expect quantity_text(9.99999e20, 1.2e17, "") == "1.00000e+21 ± 1.2e+17"
  expect quantity_text(-9.7e16, 1.2e17, "") == "-1.0e+17 ± 1.2e+17"
}

test "a null result is shown to its uncertainty's place" {
  expect quantity_text(0.0, 1.1e-26, "e cm") == "0e-27 ± 1.1e-26 e cm"
  expect quantity_text(1.4e-42, 1.1e-26, "e cm") == "0e-27 ± 1.1e-26 e cm"
  expect quantity_text(-7e6, 1.1e8, "") == "-1e+07 ± 1.1e+08"
}

test "a value and its uncertainty read back as shown, in any unit" (
  digits: i32,
  error_digits: u8,
  power: i8,
) {
  scale = 10.0.powi(power)
  value = F64(digits) * scale
  uncertainty = (F64(error_digits) + 0.7) * scale
  [shown_value, shown_error] = quantity_text(value, uncertainty, "").split_text(" ± ").list() else {
    panic("there's a number on each side of the ±")
  }

  // Half of the second digit's place is at most a twentieth of a number.
  expect shown_value.to_float() is some(shown) and shown.is_near(value, 0.051 * uncertainty)
  expect shown_error.to_float() is some(shown) and shown.is_near(uncertainty, 0.051 * uncertainty)
}

// The power of ten that a written number's last digit is worth.
fn place_of_last_digit(written: Str) -> Int {
  (digits, power) = written.cut('e')
  (power?.to_int() else 0) - (digits.cut('.').1?.size else 0)
}

test "a value ends at the same place as its uncertainty, however much smaller it is" (
  digits: i16,
  error_digits: u8,
  power: i8,
) {
  value = F64.from_decimal(digits, Int(power) - each(0..8))
  uncertainty = F64.from_decimal(Int(error_digits) + 1, power)
  (shown_value, some(shown_error)) = quantity_text(value, uncertainty, "").cut_text(" ± ") else {
    panic("there's a number on each side of the ±")
  }

  place = place_of_last_digit(shown_error)
  expect place_of_last_digit(shown_value) == place
  expect shown_value.to_float() is some(shown) and shown.is_near(value, 0.501 * 10.0.powi(place))
}

test "any finite numbers can be shown" (value: F64, uncertainty: F64) {
  if value.is_finite() and uncertainty.is_finite() {
    expect quantity_text(value, uncertainty.abs(), "").contains(" ± ")
  }
}

test reason_text {
  :status_not_accepted(:preprint) => "the policy doesn't accept the status 'preprint'"
  :assumption_not_accepted("CPT") => "the policy doesn't accept the assumption 'CPT'"
  :no_uncertainty                 => "it gives no uncertainty"
  :no_data_set                    => "it names no data set"
  :superseded("b")                => "superseded by b"
}

test "an overlap names the data set, the winner and what decided" {
  decided_by: Decider? =
    each(none, :pinned, :smallest_uncertainty, :newest, :best_status, :most_data_sets)
  merit = match decided_by {
    none => "ties on the preferences and has the first id"
    some(:pinned) => "is pinned"
    some(:smallest_uncertainty) => "is more precise"
    some(:newest) => "is newer"
    some(:best_status) => "has a better status"
    some(:most_data_sets) => "uses more data sets"
  }

  expect reason_text(:overlaps(Overlap { winner: "b", data_set: "Run 2", decided_by }))
    == "shares 'Run 2' with b, which {merit} (no correlation supplied)"
}

// The average of two results, whose uncertainty is 0.5.
fn scattered(scale: F64, band: Band) -> Average {
  Average {
    value: 10.0,
    uncertainty: 0.5,
    scaled_uncertainty: 0.5 * max(scale, 1.0),
    chi_squared: scale * scale,
    degrees_of_freedom: 1,
    scale_factor: scale,
    band,
    graded_on: none,
    pivotal: [],
  }
}

test "the scaled uncertainty is shown exactly when the factor is above 1, whatever the band" {
  hundredths = each(0, 99, 100, 101, 150, 200, 201, 900)
  average = scattered(F64(hundredths) / 100.0, each(Band.consistent, :strained, :discrepant))
  lines = average_lines(average, "")
  expect lines.count(line => line.starts_with("Scaled: ")) == if hundredths > 100 { 1 } else { 0 }
}

fn named(id: Str, band_without: Band?, scale_factor_without: F64?) -> Pivotal {
  Pivotal { id, band_without, scale_factor_without, lets_in: [], pushes_out: [] }
}

test "a named result's line ends with those that it lets in and pushes out" {
  expect pivotal_text(named("a", none, none)) == "a: no average without it"
  expect pivotal_text(Pivotal { ..named("a", none, none), lets_in: ["d"] })
    == "a: no average without it; lets in d"
  expect pivotal_text(Pivotal {
    ..named("a", :strained, 1.5),
    lets_in: ["b", "c"],
    pushes_out: ["d", "e"],
  }) == "a: strained without it (scale factor 1.50); lets in b, c; pushes out d, e"
}

test "each number and each result is on its own line of the report" {
  entries = [
    Entry { id: "c", verdict: :included },
    Entry { id: "b", verdict: :excluded(:no_uncertainty) },
    Entry { id: "a", verdict: :included },
  ]
  pivotal = [named("a", :ungraded, none), named("c", :discrepant, 2.5)]
  average = Average { ..scattered(1.5, :strained), pivotal }
  expect report_text(Report { entries, average }, "MeV").lines() == [
    "Average: 10.00 ± 0.50 MeV",
    "Scaled: 10.00 ± 0.75 MeV",
    "Agreement: strained (scale factor 1.50, χ² 2.25 for 1 degree of freedom)",
    "",
    "Included (2)",
    "  c",
    "  a",
    "",
    "Excluded (1)",
    "  b: it gives no uncertainty",
    "",
    "Removing one would change the band (2)",
    "  a: ungraded without it",
    "  c: discrepant without it (scale factor 2.50)",
  ]
}

test "an id can't forge a line" {
  entry = Entry { id: "a\nIncluded (1)", verdict: :excluded(:no_data_set) }
  expect report_text(Report { entries: [entry], average: none }, "").lines() == [
    "No average: nothing is included.",
    "",
    "Included (0)",
    "",
    "Excluded (1)",
    "  a\u{FFFD}Included (1): it names no data set",
  ]
}

fn shown_weight(weight: F64) -> Text { weight_text(Weight { id: "a", weight }) }

test shown_weight {
  1.0     => "1.000"
  0.0375  => "0.038"
  -0.0375 => "-0.038"
  -0.0006 => "-0.001"
  -0.0004 => "0.000"
  -0.0    => "0.000"
}

fn unshared_line(part: F64, uncertainty: F64) -> Text {
  breakdown = Breakdown { weights: [], sources: [], unshared_uncertainty: part }
  breakdown_lines(breakdown, uncertainty, "kg").last() else panic("there's a line for it")
}

test unshared_line {
  0.5, 0.994     => "  unshared: 0.500 kg"
  0.5, 0.996     => "  unshared: 0.50 kg"
  2e8, 2.4e8     => "  unshared: 200000000 kg"
  2e9, 2.4e9     => "  unshared: 2.00e+09 kg"
  2e-10, 2.4e-10 => "  unshared: 0.000000000200 kg"
  2e-11, 2.4e-11 => "  unshared: 2.00e-11 kg"
  0.0, 2.4e-11   => "  unshared: 0e-13 kg"
  5e-324, 5e-324 => "  unshared: 4.94e-324 kg"
}

test "a source's name can't forge a line" {
  source = SourcePart { name: "x\n  unshared", uncertainty: 0.3, results: ["a"] }
  breakdown = Breakdown { weights: [], sources: [source], unshared_uncertainty: 0.4 }
  report = Report { entries: [], average: scattered(3.0, :discrepant), breakdown }
  expect report_text(report, "").lines().last_items(2)
    == ["  x\u{FFFD}  unshared: 0.300 (1 result)", "  unshared: 0.400"]
}

test "a thousand degrees of freedom have no comma" {
  average = Average { ..scattered(1.0, :consistent), degrees_of_freedom: 1199 }
  expect average_lines(average, "")[1].ends_with(" for 1199 degrees of freedom)")
}

test "a value has a minus sign exactly when it shows as below zero" (digits: i16) {
  power = each(-16..=10)
  for smaller in 0..9 {
    text = quantity_text(F64.from_decimal(digits, power - smaller), F64.from_decimal(1, power), "")
    expect text.cut(' ').0.to_float() is some(shown) and text.starts_with("-") == (shown < 0.0)
  }
}

type Many = Int where 3 <= it <= 3000

test "every count in a report is written in plain digits" (count: Many) {
  ids = List<Text>.filled(count, "a")
  report = Report {
    entries: ids.map(id => Entry { id, verdict: :included })
      + ids.map(id => Entry { id, verdict: :excluded(:no_data_set) }),
    average: Average {
      ..scattered(3.0, :discrepant),
      degrees_of_freedom: count,
      graded_on: ids,
      pivotal: ids.map(id => named(id, none, none)),
    },
    breakdown: Breakdown {
      weights: ids.map(id => Weight { id, weight: 0.5 }),
      sources: [SourcePart { name: "beam", uncertainty: 0.3, results: ids }],
      unshared_uncertainty: 0.4,
    },
  }

  // Four sections have the count, as do the degrees of freedom, the precise results and the source.
  expect report_text(report, "")
      .words()
      .list()
      .count(word => word.trim_prefix("(").trim_suffix(")") == "{count}")
    == 7
}
