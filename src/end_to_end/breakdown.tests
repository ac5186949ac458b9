// The weights, and the parts of the uncertainty, that --breakdown adds.
import json
import server/scenarios { CommandResult, run_command }
import ../main { with_tool }
import ./helpers { expect_report, listing, submission_of }

test "without sources, the whole uncertainty is unshared" with scenarios {
  input = submission_of([listing("b", "20", [4.0]), listing("a", "10", [3.0])])
  expect_report(
    input,
    """
      Average: 13.6 ± 2.4
      Scaled: 13.6 ± 4.8
      Agreement: strained (scale factor 2.00, χ² 4.00 for 1 degree of freedom)

      Included (2)
        b
        a

      Excluded (0)

      Removing one would change the band (2)
        a: ungraded without it
        b: ungraded without it

      Weights (2)
        a: 0.640
        b: 0.360

      Uncertainty by source (1)
        unshared: 2.40
      """,
    options: "--breakdown",
  )
}

test "the breakdown lists just the sources that an included result carries" with scenarios {
  input = submission_of([
    listing("c", "12", [2.0], sources: [("model", -2.0), ("beam", 1.0), ("lattice", 0.0)]),
    listing("a", "10", [1.0], sources: [("model", 2.0), ("beam", 1.0)]),
    listing("b", "11", [1.0, 2.0], sources: [("recoil", 1.5), ("beam", 0.0)]),
    listing("d", "30", [1.0], status: "preprint", sources: [("pileup", 1.0), ("beam", 1.0)]),
  ])
  expect_report(
    input,
    """
      Average: 10.9 ± 1.3
      Agreement: consistent (scale factor 0.31, χ² 0.19 for 2 degrees of freedom)

      Included (3)
        c
        a
        b

      Excluded (1)
        d: the policy doesn't accept the status 'preprint'

      Removing one would change the band (0)

      Weights (3)
        a: 0.441
        b: 0.228
        c: 0.331

      Uncertainty by source (4)
        beam: 0.77 (2 results)
        model: 0.22 (2 results)
        recoil: 0.34 (1 result)
        unshared: 0.94
      """,
    options: "--breakdown",
  )
}

test "a coefficient and a source can give a negative weight" with scenarios {
  input = submission_of([
    listing(
      "electrons",
      "10",
      [1.0],
      data_sets: ["run 1"],
      correlations: [("muons", 0.5)],
      sources: [("beam", 1.0)],
    ),
    listing("muons", "13", [2.0], data_sets: ["run 1"], sources: [("beam", 3.0)]),
  ])
  expect_report(
    input,
    """
      Average: 9.1 ± 1.2
      Scaled: 9.1 ± 1.4
      Agreement: strained (scale factor 1.13, χ² 1.29 for 1 degree of freedom)

      Included (2)
        electrons
        muons

      Excluded (0)

      Removing one would change the band (2)
        electrons: ungraded without it
        muons: ungraded without it

      Weights (2)
        electrons: 1.286
        muons: -0.286

      Uncertainty by source (2)
        beam: 0.43 (2 results)
        unshared: 1.12
      """,
    options: "--breakdown",
  )
}

// A sixteenth is halfway between two thousandths, and round-off leaves it on either side.
test "results that are alike are shown with the same weight" with scenarios {
  input =
    submission_of(List.filled_by(16, at => listing("{at}", "10", [1.0], sources: [("beam", 10.0)])))
  with_tool(() => {
    expect run_command("--breakdown", input: input).stdout.count(": 0.063\n") == 16
  })
}

test "in JSON, the breakdown adds three fields to the average, and nothing else" with scenarios {
  input = submission_of([listing("a", "10", [3.0], sources: [("beam", -4.0)])])
  added = `,"weights":[{"id":"a","weight":1}],`
    + `"sources":[{"name":"beam","uncertainty":4,"results":["a"]}],"unshared_uncertainty":3`
  with_tool(() => {
    plain = json.parse(run_command("--json", input: input).stdout).root().json()
    detailed = json.parse(run_command("--json --breakdown", input: input).stdout).root().json()
    expect detailed == plain.trim_suffix("}}") + added + "}}"
  })
}

test "in JSON, a lone included result has all the weight" with scenarios {
  listings = [
    listing("a", "10", [3.0], sources: [("beam", -4.0)]),
    listing("talk", "11", [1.0], status: "conference"),
  ]
  report = `{"unit":"MeV","entries":[{"id":"a","verdict":"included"},`
    + `{"id":"talk","verdict":{"excluded":{"status_not_accepted":"conference"}}}],`
    + `"average":{"value":10,"uncertainty":5,"scaled_uncertainty":5,"chi_squared":0,`
    + `"degrees_of_freedom":0,"band":"ungraded","pivotal":[],"weights":[{"id":"a","weight":1}],`
    + `"sources":[{"name":"beam","uncertainty":4,"results":["a"]}],"unshared_uncertainty":3}}`
  input = submission_of(listings, unit: "MeV")
  expect_report(input, json.pretty(report), options: "--json --breakdown")
}

test "a report with no average has no breakdown" with scenarios {
  input = submission_of([listing("a", "10", [0.0], sources: [("beam", 0.0)])])
  options = each("", "--json")
  with_tool(() => {
    expect run_command("--breakdown {options}", input: input)
      == CommandResult { stdout: run_command(options, input: input).stdout }
  })
}
