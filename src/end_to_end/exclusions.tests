// Which results are excluded, and the reasons that they get.
import server/scenarios
import ./helpers { expect_report, listing, submission_of }

test "the screen and an overlap go by total uncertainties" with scenarios {
  input = submission_of([
    listing("a", "15", [1.0], data_sets: ["run 1"], sources: [("beam", 4.0)]),
    listing("b", "11", [3.0], data_sets: ["run 1"], sources: [("beam", 1.0)]),
    listing("c", "10", [], sources: [("beam", 4.0)]),
  ])
  expect_report(input, """
    Average: 10.7 ± 2.8
    Agreement: consistent (scale factor 0.24, χ² 0.06 for 1 degree of freedom)

    Included (2)
      b
      c

    Excluded (1)
      a: shares 'run 1' with b, which is more precise (no correlation supplied)

    Removing one would change the band (2)
      b: discrepant without it (scale factor 5.00); lets in a
      c: ungraded without it
    """)
}
