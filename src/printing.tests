import averaging { Entry }

test "a value is shown to the second digit of its uncertainty" {
  expect quantity_text(80.36921, 0.01333, "GeV") == "80.369 ± 0.013 GeV"
  expect quantity_text(-1.23456, 0.0999, "") == "-1.23 ± 0.10"
  expect quantity_text(80369.2, 133.3, "MeV") == "80369 ± 133 MeV"
  expect quantity_text(0.51099895, 1.5e-10, "MeV") == "0.51099895000 ± 0.00000000015 MeV"
  expect quantity_text(9.1093837139e-31, 2.8e-40, "kg") == "9.1093837139e-31 ± 2.8e-40 kg"
  expect quantity_text(2.5e20, 1e19, "") == "2.50e+20 ± 1.0e+19"
}

test "any finite numbers can be shown" (value: F64, uncertainty: F64) {
  if value.is_finite() and uncertainty.is_finite() {
    expect quantity_text(value, uncertainty.abs(), "").contains(" ± ")
  }
}

test "an overlap names the data set, the winner and what decided" {
  overlap = Overlap { winner: "b", data_set: "Run 2", decided_by: :newest }
  expect overlap_text(overlap) == "shares 'Run 2' with b, which is newer (no correlation supplied)"
  expect overlap_text(Overlap { ..overlap, decided_by: none }).contains("has the first id")
}

test "an id can't forge a line" {
  entry = Entry { id: "a\nIncluded (1)", verdict: :excluded(:no_data_set) }
  expect report_text(Report { entries: [entry], average: none }, "").lines() == [
    "No average: nothing is included.",
    "",
    "Included (0)",
    "",
    "Excluded (1)",
    "  a\u{FFFD}Included (1): it names no data set",
  ]
}
