// Values with many digits, and numbers that show as zero.
import json
import server/scenarios { run_command }
import ../main { with_tool }
import ./helpers { expect_refusal, expect_report, listing, submission_of }

test "values whose difference a float can't hold are refused" with scenarios {
  input = submission_of([
    listing("b", "429228004229872.97", [0.01]),
    listing("a", "429228004229873.03", [0.01]),
  ])
  expect_refusal(
    input,
    "'a' is too precise for its value, so subtract a common offset from the values",
  )
}

test "a retraction that lets in a result that's too precise leaves no average" with scenarios {
  input = submission_of([listing("a", "2", [1.0], replaces: ["old"]), listing("old", "3", [1e-15])])
  expect_report(input, """
    Average: 2.0 ± 1.0
    Agreement: ungraded (a single result)

    Included (1)
      a

    Excluded (1)
      old: superseded by a

    Removing one would change the band (1)
      a: no average without it; lets in old
    """)
}

test "a halfway factor rounds up at the digits of the proton's mass" with scenarios {
  input = submission_of([
    listing("a", "1.0072764665789", [1.2e-11]),
    listing("b", "1.007276466599", [1.6e-11]),
  ])
  expect_report(input, """
    Average: 1.0072764665861e+00 ± 9.6e-12
    Scaled: 1.0072764665861e+00 ± 9.7e-12
    Agreement: strained (scale factor 1.01, χ² 1.01 for 1 degree of freedom)

    Included (2)
      a
      b

    Excluded (0)

    Removing one would change the band (2)
      a: ungraded without it
      b: ungraded without it
    """)
}

test "a halfway factor rounds up from strained to discrepant, at 15 digits" with scenarios {
  input = submission_of([
    listing("a", "1.00115965218059", [1.2e-12]),
    listing("b", "1.0011596521846", [1.6e-12]),
  ])
  expect_report(input, """
    Average: 1.00115965218203e+00 ± 9.6e-13
    Scaled: 1.0011596521820e+00 ± 1.9e-12
    Agreement: discrepant (scale factor 2.01, χ² 4.02 for 1 degree of freedom)

    Included (2)
      a
      b

    Excluded (0)

    Removing one would change the band (2)
      a: ungraded without it
      b: ungraded without it
    """)
}

test "an average that shows as zero has no minus sign" with scenarios {
  expect_report(submission_of([listing("a", "-0.01", [1.0])]), """
    Average: 0.0 ± 1.0
    Agreement: ungraded (a single result)

    Included (1)
      a

    Excluded (0)

    Removing one would change the band (0)
    """)
}

test "in JSON, a weight that's too small for a float has no minus sign" with scenarios {
  input = submission_of([
    listing("a", "0", [1e-200], data_sets: ["x"], correlations: [("b", 0.5)]),
    listing("b", "0", [1e200], data_sets: ["x"]),
  ])
  with_tool(() => {
    report = json.parse(run_command("--json --breakdown", input: input).stdout)
    expect report.at("average").at("weights").item(1).json() == `{"id":"b","weight":0}`
  })
}
