// The weights, and the parts of the uncertainty, that --breakdown adds.
import json
import server/scenarios { CommandResult, run_command }
import ../main { with_tool }
import ./helpers { expect_report, listing, sharing, submission_of }

test "without sources, the whole uncertainty is unshared" with scenarios {
  input = submission_of([listing("b", 20.0, 4.0, ["data b"]), listing("a", 10.0, 3.0, ["data a"])])
  expect_report(
    input,
    """
      Average: 13.6 ± 2.4
      Scaled: 13.6 ± 4.8
      Agreement: strained (scale factor 2.00, χ² 4.00 for 1 degree of freedom)

      Included (2)
        b
        a

      Excluded (0)

      Removing one would change the band (2)
        a: ungraded without it
        b: ungraded without it

      Weights (2)
        a: 0.640
        b: 0.360

      Uncertainty by source (1)
        unshared: 2.40
      """,
    options: "--breakdown",
  )
}

test "the breakdown lists just the sources that an included result carries" with scenarios {
  input = submission_of([
    sharing("c", 12.0, 2.0, `"model": -2, "beam": 1, "lattice": 0`),
    sharing("a", 10.0, 1.0, `"model": 2, "beam": 1`),
    sharing("b", 11.0, 1.0, `"recoil": 1.5, "beam": 0`).replace("[1]", "[1, 2]"),
    sharing("d", 30.0, 1.0, `"pileup": 1, "beam": 1`).replace("published", "preprint"),
  ])
  expect_report(
    input,
    """
      Average: 10.9 ± 1.3
      Agreement: consistent (scale factor 0.31, χ² 0.19 for 2 degrees of freedom)

      Included (3)
        c
        a
        b

      Excluded (1)
        d: the policy doesn't accept the status 'preprint'

      Removing one would change the band (0)

      Weights (3)
        a: 0.441
        b: 0.228
        c: 0.331

      Uncertainty by source (4)
        beam: 0.77 (2 results)
        model: 0.22 (2 results)
        recoil: 0.34 (1 result)
        unshared: 0.94
      """,
    options: "--breakdown",
  )
}

test "a coefficient and a source can give a negative weight" with scenarios {
  input = submission_of([
    sharing("electrons", 10.0, 1.0, `"beam": 1`, `, "correlations": {"muons": 0.5}`)
      .replace("data electrons", "run 1"),
    sharing("muons", 13.0, 2.0, `"beam": 3`).replace("data muons", "run 1"),
  ])
  expect_report(
    input,
    """
      Average: 9.1 ± 1.2
      Scaled: 9.1 ± 1.4
      Agreement: strained (scale factor 1.13, χ² 1.29 for 1 degree of freedom)

      Included (2)
        electrons
        muons

      Excluded (0)

      Removing one would change the band (2)
        electrons: ungraded without it
        muons: ungraded without it

      Weights (2)
        electrons: 1.286
        muons: -0.286

      Uncertainty by source (2)
        beam: 0.43 (2 results)
        unshared: 1.12
      """,
    options: "--breakdown",
  )
}

// A sixteenth is halfway between two thousandths, and round-off leaves it on either side.
test "results that are alike are shown with the same weight" with scenarios {
  input = submission_of(List.filled_by(16, at => sharing("{at}", 10.0, 1.0, `"beam": 10`)))
  with_tool(() => {
    expect run_command("--breakdown", input: input).stdout.count(": 0.063\n") == 16
  })
}

test "in JSON, the breakdown adds three fields to the average, and nothing else" with scenarios {
  input = submission_of([sharing("a", 10.0, 3.0, `"beam": -4`)])
  added = `,"weights":[{"id":"a","weight":1}],`
    + `"sources":[{"name":"beam","uncertainty":4,"results":["a"]}],"unshared_uncertainty":3`
  with_tool(() => {
    plain = json.parse(run_command("--json", input: input).stdout).root().json()
    detailed = json.parse(run_command("--json --breakdown", input: input).stdout).root().json()
    expect detailed == plain.trim_suffix("}}") + added + "}}"
  })
}

test "a report with no average has no breakdown" with scenarios {
  input = submission_of([sharing("a", 10.0, 0.0, `"beam": 0`)])
  options = each("", "--json")
  with_tool(() => {
    expect run_command("--breakdown {options}", input: input)
      == CommandResult { stdout: run_command(options, input: input).stdout }
  })
}
