// Which results are excluded, and the reasons that they get.
import server/scenarios
import ./helpers { expect_report, sharing, submission_of }

test "the screen and an overlap go by total uncertainties" with scenarios {
  input = submission_of([
    sharing("a", 15.0, 1.0, `"beam": 4`).replace("data a", "run 1"),
    sharing("b", 11.0, 3.0, `"beam": 1`).replace("data b", "run 1"),
    sharing("c", 10.0, 0.0, `"beam": 4`).replace("[0]", "[]"),
  ])
  expect_report(input, """
    Average: 10.7 ± 2.8
    Agreement: consistent (scale factor 0.24, χ² 0.06 for 1 degree of freedom)

    Included (2)
      b
      c

    Excluded (1)
      a: shares 'run 1' with b, which is more precise (no correlation supplied)

    Removing one would change the band (2)
      b: discrepant without it (scale factor 5.00); lets in a
      c: ungraded without it
    """)
}
