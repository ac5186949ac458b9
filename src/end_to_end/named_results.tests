// The results whose removal would change the band.
import server/scenarios
import ./helpers { expect_field, expect_report, listing, submission_of }

test "retracting a result lets in the one that it displaced" with scenarios {
  input = submission_of([
    listing("a", "0", [1.0], data_sets: ["x"]),
    listing("b", "0", [1.0]),
    listing("c", "0", [1.0]),
    listing("d", "9", [2.0], data_sets: ["x"]),
  ])
  expect_report(input, """
    Average: 0.00 ± 0.58
    Agreement: consistent (scale factor 0.00, χ² 0.00 for 2 degrees of freedom)

    Included (3)
      a
      b
      c

    Excluded (1)
      d: shares 'x' with a, which is more precise (no correlation supplied)

    Removing one would change the band (1)
      a: discrepant without it (scale factor 3.00); lets in d
    """)
}

test "a result isn't named if the one that it replaced disagrees as much" with scenarios {
  input = submission_of([
    listing("new", "16", [1.0], data_sets: ["x"], replaces: ["old"]),
    listing("old", "17", [1.5], data_sets: ["x"]),
    listing("b", "10", [1.0]),
    listing("c", "10.6", [1.0]),
    listing("d", "9.8", [1.0]),
  ])
  expect_report(input, """
    Average: 11.60 ± 0.50
    Scaled: 11.6 ± 1.5
    Agreement: discrepant (scale factor 2.95, χ² 26.16 for 3 degrees of freedom)

    Included (4)
      new
      b
      c
      d

    Excluded (1)
      old: superseded by new

    Removing one would change the band (0)
    """)
}

test "an excluded result is named for the one that it supersedes" with scenarios {
  input = submission_of([
    listing("a", "10", [1.0], data_sets: ["x"]),
    listing("b", "10.4", [1.0]),
    listing("c", "10.2", [1.0]),
    listing("new", "11", [1.5], data_sets: ["x", "y"], replaces: ["old"]),
    listing("old", "19", [2.0], data_sets: ["y"]),
  ])
  expect_report(input, """
    Average: 10.20 ± 0.58
    Agreement: consistent (scale factor 0.20, χ² 0.08 for 2 degrees of freedom)

    Included (3)
      a
      b
      c

    Excluded (2)
      new: shares 'x' with a, which is more precise (no correlation supplied)
      old: superseded by new

    Removing one would change the band (1)
      new: discrepant without it (scale factor 2.45); lets in old
    """)
}

test "a result that a retraction lets in can push another out" with scenarios {
  input = submission_of([
    listing("a", "10", [1.0], data_sets: ["x"]),
    listing("b", "19", [2.0], data_sets: ["x", "y"]),
    listing("c", "11", [3.0], data_sets: ["y"]),
    listing("d", "10", [1.0]),
    listing("e", "10.5", [1.0]),
  ])
  expect_report(input, """
    Average: 10.20 ± 0.57
    Agreement: consistent (scale factor 0.28, χ² 0.24 for 3 degrees of freedom)

    Included (4)
      a
      c
      d
      e

    Excluded (1)
      b: shares 'x' with a, which is more precise (no correlation supplied)

    Removing one would change the band (1)
      a: discrepant without it (scale factor 2.93); lets in b; pushes out c
    """)
}

test "a total correlation without a result leaves no average" with scenarios {
  input = submission_of([
    listing("a", "10", [1.0], data_sets: ["x"]),
    listing("b", "10.4", [1.0]),
    listing("c", "10.2", [1.0]),
    listing("d", "10", [2.0], data_sets: ["x"], correlations: [("b", 1.0)]),
  ])
  expect_report(input, """
    Average: 10.20 ± 0.58
    Agreement: consistent (scale factor 0.20, χ² 0.08 for 2 degrees of freedom)

    Included (3)
      a
      b
      c

    Excluded (1)
      d: shares 'x' with a, which is more precise (no correlation supplied)

    Removing one would change the band (1)
      a: no average without it; lets in d
    """)
  expect_field(input, "pivotal", `[{"id":"a","lets_in":["d"],"pushes_out":[]}]`)
}
