// Which results are excluded, and the reasons that they get.
import server/scenarios
import ./helpers { expect_report, listing, submission_of }

test "the screen and an overlap go by total uncertainties" with scenarios {
  input = submission_of([
    listing("a", "15", [1.0], data_sets: ["run 1"], sources: [("beam", 4.0)]),
    listing("b", "11", [3.0], data_sets: ["run 1"], sources: [("beam", 1.0)]),
    listing("c", "10", [], sources: [("beam", 4.0)]),
  ])
  expect_report(input, """
    Average: 10.7 ± 2.8
    Agreement: consistent (scale factor 0.24, χ² 0.06 for 1 degree of freedom)

    Included (2)
      b
      c

    Excluded (1)
      a: shares 'run 1' with b, which is more precise (no correlation supplied)

    Removing one would change the band (2)
      b: discrepant without it (scale factor 5.00); lets in a
      c: ungraded without it
    """)
}

test "primes and stars tell data sets apart" with scenarios {
  input = submission_of([
    listing("a", "10", [3.0], data_sets: ["ψ scan", "D run"]),
    listing("b", "10", [4.0], data_sets: ["ψ' scan", "ψ'' scan", "D* run"]),
  ])
  expect_report(input, """
    Average: 10.0 ± 2.4
    Agreement: consistent (scale factor 0.00, χ² 0.00 for 1 degree of freedom)

    Included (2)
      a
      b

    Excluded (0)

    Removing one would change the band (2)
      a: ungraded without it
      b: ungraded without it
    """)
}
