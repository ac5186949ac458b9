import averaging { Band, Entry, Pivotal, SourcePart }

test reason_text {
  :status_not_accepted(:preprint) => "the policy doesn't accept the status 'preprint'"
  :assumption_not_accepted("CPT") => "the policy doesn't accept the assumption 'CPT'"
  :no_uncertainty                 => "it gives no uncertainty"
  :no_data_set                    => "it names no data set"
  :superseded("b")                => "superseded by b"
}

test "an overlap names the data set, the winner and what decided" {
  decided_by: Decider? =
    each(none, :pinned, :smallest_uncertainty, :newest, :best_status, :most_data_sets)
  merit = match decided_by {
    none => "ties on the preferences and has the first id"
    some(:pinned) => "is pinned"
    some(:smallest_uncertainty) => "is more precise"
    some(:newest) => "is newer"
    some(:best_status) => "has a better status"
    some(:most_data_sets) => "uses more data sets"
  }

  expect reason_text(:overlaps(Overlap { winner: "b", data_set: "Run 2", decided_by }))
    == "shares 'Run 2' with b, which {merit} (no correlation supplied)"
}

// The average of two results, whose uncertainty is 0.5.
fn scattered(scale: F64, band: Band) -> Average {
  Average {
    value: 10.0,
    uncertainty: 0.5,
    scaled_uncertainty: 0.5 * max(scale, 1.0),
    chi_squared: scale * scale,
    degrees_of_freedom: 1,
    scale_factor: scale,
    band,
    graded_on: none,
    pivotal: [],
  }
}

test "the scaled uncertainty is shown exactly when the factor is above 1, whatever the band" {
  hundredths = each(0, 99, 100, 101, 150, 200, 201, 900)
  average = scattered(F64(hundredths) / 100.0, each(Band.consistent, :strained, :discrepant))
  lines = average_lines(average, "")
  expect lines.count(line => line.starts_with("Scaled: ")) == if hundredths > 100 { 1 } else { 0 }
}

fn named(id: Str, band_without: Band?, scale_factor_without: F64?) -> Pivotal {
  Pivotal { id, band_without, scale_factor_without, lets_in: [], pushes_out: [] }
}

test "a named result's line ends with those that it lets in and pushes out" {
  expect pivotal_text(named("a", none, none)) == "a: no average without it"
  expect pivotal_text(Pivotal { ..named("a", none, none), lets_in: ["d"] })
    == "a: no average without it; lets in d"
  expect pivotal_text(Pivotal {
    ..named("a", :strained, 1.5),
    lets_in: ["b", "c"],
    pushes_out: ["d", "e"],
  }) == "a: strained without it (scale factor 1.50); lets in b, c; pushes out d, e"
}

test "each number and each result is on its own line of the report" {
  entries = [
    Entry { id: "c", verdict: :included },
    Entry { id: "b", verdict: :excluded(:no_uncertainty) },
    Entry { id: "a", verdict: :included },
  ]
  pivotal = [named("a", :ungraded, none), named("c", :discrepant, 2.5)]
  average = Average { ..scattered(1.5, :strained), pivotal }
  expect report_text(Report { entries, average }, "MeV").lines() == [
    "Average: 10.00 ± 0.50 MeV",
    "Scaled: 10.00 ± 0.75 MeV",
    "Agreement: strained (scale factor 1.50, χ² 2.25 for 1 degree of freedom)",
    "",
    "Included (2)",
    "  c",
    "  a",
    "",
    "Excluded (1)",
    "  b: it gives no uncertainty",
    "",
    "Removing one would change the band (2)",
    "  a: ungraded without it",
    "  c: discrepant without it (scale factor 2.50)",
  ]
}

test "an id can't forge a line" {
  entry = Entry { id: "a\nIncluded (1)", verdict: :excluded(:no_data_set) }
  expect report_text(Report { entries: [entry], average: none }, "").lines() == [
    "No average: nothing is included.",
    "",
    "Included (0)",
    "",
    "Excluded (1)",
    "  a\u{FFFD}Included (1): it names no data set",
  ]
}

fn shown_weight(weight: F64) -> Text { weight_text(Weight { id: "a", weight }) }

test shown_weight {
  1.0     => "1.000"
  0.0375  => "0.038"
  -0.0375 => "-0.038"
  -0.0006 => "-0.001"
  -0.0004 => "0.000"
  -0.0    => "0.000"
}

fn unshared_line(part: F64, uncertainty: F64) -> Text {
  breakdown = Breakdown { weights: [], sources: [], unshared_uncertainty: part }
  breakdown_lines(breakdown, uncertainty, "kg").last() else panic("there's a line for it")
}

test unshared_line {
  0.5, 0.994     => "  unshared: 0.500 kg"
  0.5, 0.996     => "  unshared: 0.50 kg"
  2e8, 2.4e8     => "  unshared: 200000000 kg"
  2e9, 2.4e9     => "  unshared: 2.00e+09 kg"
  2e-10, 2.4e-10 => "  unshared: 0.000000000200 kg"
  2e-11, 2.4e-11 => "  unshared: 2.00e-11 kg"
  0.0, 2.4e-11   => "  unshared: 0e-13 kg"
  5e-324, 5e-324 => "  unshared: 4.94e-324 kg"
}

test "a source's name can't forge a line" {
  source = SourcePart { name: "x\n  unshared", uncertainty: 0.3, results: ["a"] }
  breakdown = Breakdown { weights: [], sources: [source], unshared_uncertainty: 0.4 }
  report = Report { entries: [], average: scattered(3.0, :discrepant), breakdown }
  expect report_text(report, "").lines().last_items(2)
    == ["  x\u{FFFD}  unshared: 0.300 (1 result)", "  unshared: 0.400"]
}

test "a thousand degrees of freedom have no comma" {
  average = Average { ..scattered(1.0, :consistent), degrees_of_freedom: 1199 }
  expect average_lines(average, "")[1].ends_with(" for 1199 degrees of freedom)")
}

type Many = Int where 3 <= it <= 3000

test "every count in a report is written in plain digits" (count: Many) {
  ids = List<Text>.filled(count, "a")
  report = Report {
    entries: ids.map(id => Entry { id, verdict: :included })
      + ids.map(id => Entry { id, verdict: :excluded(:no_data_set) }),
    average: Average {
      ..scattered(3.0, :discrepant),
      degrees_of_freedom: count,
      graded_on: ids,
      pivotal: ids.map(id => named(id, none, none)),
    },
    breakdown: Breakdown {
      weights: ids.map(id => Weight { id, weight: 0.5 }),
      sources: [SourcePart { name: "beam", uncertainty: 0.3, results: ids }],
      unshared_uncertainty: 0.4,
    },
  }

  // Four sections have the count, as do the degrees of freedom, the precise results and the source.
  expect report_text(report, "")
      .words()
      .list()
      .count(word => word.trim_prefix("(").trim_suffix(")") == "{count}")
    == 7
}
