// Which results the agreement is graded on.
import server/scenarios
import ./helpers { expect_field, expect_report, listing, submission_of }

test "imprecise results don't dilute a disagreement" with scenarios {
  input = submission_of([
    listing("a", "10", [1.0]),
    listing("b", "14", [1.0]),
    listing("old 1", "12", [100.0]),
    listing("old 2", "12", [100.0]),
    listing("old 3", "12", [100.0]),
    listing("old 4", "12", [100.0]),
    listing("old 5", "12", [100.0]),
    listing("old 6", "12", [100.0]),
    listing("old 7", "12", [100.0]),
    listing("old 8", "12", [100.0]),
  ])
  expect_report(input, """
    Average: 12.00 ± 0.71
    Scaled: 12.0 ± 2.0
    Agreement: discrepant (scale factor 2.83, χ² 8.00 for 1 degree of freedom, among the 2 most precise)

    Included (10)
      a
      b
      old 1
      old 2
      old 3
      old 4
      old 5
      old 6
      old 7
      old 8

    Excluded (0)

    Removing one would change the band (2)
      a: consistent without it (scale factor 0.02)
      b: consistent without it (scale factor 0.02)
    """)
  expect_field(input, "graded_on", `["a","b"]`)
}

test "an imprecise result that's far off still shows" with scenarios {
  input = submission_of([
    listing("a", "10", [1.0]),
    listing("b", "10.4", [1.0]),
    listing("c", "110", [10.0]),
  ])
  expect_report(input, """
    Average: 10.70 ± 0.71
    Scaled: 10.7 ± 5.0
    Agreement: discrepant (scale factor 7.04, χ² 99.18 for 2 degrees of freedom)

    Included (3)
      a
      b
      c

    Excluded (0)

    Removing one would change the band (1)
      c: consistent without it (scale factor 0.28)
    """)
  expect_field(input, "graded_on", none)
}

test "the band without a result has its own cutoff" with scenarios {
  input = submission_of([
    listing("a", "10", [3.0]),
    listing("b", "20", [5.0]),
    listing("c", "12", [15.0]),
    listing("d", "13", [15.0]),
  ])
  expect_report(input, """
    Average: 12.6 ± 2.5
    Agreement: consistent (scale factor 0.99, χ² 2.94 for 3 degrees of freedom)

    Included (4)
      a
      b
      c
      d

    Excluded (0)

    Removing one would change the band (2)
      c: strained without it (scale factor 1.71)
      d: strained without it (scale factor 1.71)
    """)
}

test "the cutoff for precise results goes by total uncertainties" with scenarios {
  input = submission_of([
    listing("a", "10", [1.0], sources: [("beam", 1.0)]),
    listing("b", "14", [1.0], sources: [("beam", 1.0)]),
    listing("c", "12", [1.0], sources: [("emulsion", 50.0)]),
    listing("d", "12", [1.0], sources: [("emulsion", 50.0)]),
  ])
  expect_report(input, """
    Average: 12.0 ± 1.2
    Scaled: 12.0 ± 3.5
    Agreement: discrepant (scale factor 2.83, χ² 8.00 for 1 degree of freedom, among the 2 most precise)

    Included (4)
      a
      b
      c
      d

    Excluded (0)

    Removing one would change the band (2)
      a: consistent without it (scale factor 0.03)
      b: consistent without it (scale factor 0.03)
    """)
}
