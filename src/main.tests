// These tests run the real main on a simulated machine.
import random
import server/scenarios { CommandResult, run_command, start_command }

const example: Str = embed "../examples/boson.json"
const example_report: Str = embed "../examples/boson.txt"
const beam_example: Str = embed "../examples/beam.json"
const beam_report: Str = embed "../examples/beam.txt"

fn with_tool(scene: fn()) {
  scenarios.run(main, autostart: false, files: [("boson.json", example)], scene)
}

test "the example's report, from a file or from standard input" with scenarios {
  with_tool(() => {
    expect run_command("boson.json") == CommandResult { stdout: example_report }
    expect run_command("", input: example) == CommandResult { stdout: example_report }
  })
}

test "the report as JSON" with scenarios {
  with_tool(() => {
    report = json.parse(run_command("--json boson.json").stdout)
    expect report.at("entries").item(0).json()
      == `{"id":"Alder 2012","verdict":{"excluded":{"superseded":"Alder 2022"}}}`
    expect report.at("average").at("value").float().is_near(80.41216036, 1e-8)
    expect report.at("average").at("pivotal").json()
      == `[{"id":"Alder 2022","band_without":"consistent","scale_factor_without":0.64,`
        + `"lets_in":["Alder 2012"],"pushes_out":[]}]`
  })
}

test "the policy sets the bands" with scenarios {
  input = example.replace(`"preferences"`, `"band_limits": {"strained": 3}, "preferences"`)
  with_tool(() => {
    expect run_command("", input: input).stdout.contains("Agreement: strained")
  })
}

test "a single included result is ungraded" with scenarios {
  input = example.replace(`["published", "accepted"]`, `["preprint"]`)
  with_tool(() => {
    expect run_command("", input: input).stdout.lines()[..2]
      == ["Average: 80.360 ± 0.010 GeV", "Agreement: ungraded (a single result)"]
  })
}

// Each is one change to the example, and part of the message that it gets.
table Slip          | from: Str        | to: Str        | message: Str {
  misspelled_field  | `"replaces"`     | `"replace"`    | "replace isn't allowed here"
  negative_error    | "0.012"          | "-0.012"       | "must be finite, and 0 or more"
  not_a_number      | "80.387"         | `"NaN"`        | "must be finite"
  large_correlation | "0.4 }"          | "1.4 }"        | "must be from -1 to 1"
  total_correlation | "0.4 }"          | "1 }"          | "'Birch muons' with other included results"
  accepts_retracted | `"accepted"]`    | `"retracted"]` | "can't include retracted"
  unknown_id        | `["Alder 2012"]` | `["Alder"]`    | "refers to 'Alder', which wasn't submitted"
  overflow          | "80.433"         | "1e200"        | "too large, too small or too far apart"
}

test "a slip is refused, and no report is printed" with scenarios {
  slip = each(Slip.all)
  with_tool(() => {
    outcome = run_command("", input: example.replace(slip.from, slip.to))
    expect outcome.exit_code == 1 and outcome.stdout.is_empty()
    expect outcome.stderr.contains(slip.message)
  })
}

test "a damaged submission is reviewed or refused, without a panic" (position: u16, byte: u8?) {
  var input = copy each(example, beam_example).bytes
  at = Int(position) % input.size
  if byte is some(changed) { input[at] = changed } else { input.truncate(at) }
  submission = submissions.parse(input) catch _ { return }
  report = averaging.review(submission.measurements, submission.policy) catch _ { return }
  expect printing.report_text(report, submission.unit).contains("Included")
}

test "a file that can't be read ends the tool with 2" with scenarios {
  with_tool(() => {
    expect run_command("x")
      == CommandResult { exit_code: 2, stderr: "average: \"x\": no such file or folder\n" }
  })
}

test "a reader that goes away ends the tool with 141" with scenarios {
  with_tool(() => {
    process = start_command("boson.json")
    process.close_output()
    expect process.wait_for_exit(1m) == 141
  })
}

// A published measurement's JSON, which ends with any `more` fields.
fn listing(id: Str, value: F64, uncertainty: F64, data_sets: [Text], more: Str = "") -> Text {
  """
    \{"id": "{id}", "year": 2020, "status": "published", "value": {value},
    "uncertainties": [{uncertainty}], "data_sets": {json.encode(copy data_sets)}{more}}
    """
}

// The policy ends with any `more` fields.
fn submission_of(listings: [Text], more: Str = "") -> Text {
  policy = `"accepted_statuses": ["published"], "preferences": ["smallest_uncertainty"]` + more
  `{"policy": {` + policy + `}, "measurements": [` + listings.join(", ") + "]}"
}

fn expect_report(input: Str, report: Str, options: Str = "") {
  with_tool(() => {
    expect run_command(options, input: input) == CommandResult { stdout: report + "\n" }
  })
}

// Checks the JSON of one field of the average, or that there's no such field.
fn expect_field(input: Str, name: Str, value: Str?) {
  with_tool(() => {
    report = json.parse(run_command("--json", input: input).stdout)
    expect report.at("average").get(name)?.json() == value
  })
}

test "retracting a result lets in the one that it displaced" with scenarios {
  input = submission_of([
    listing("a", 0.0, 1.0, ["x"]),
    listing("b", 0.0, 1.0, ["data b"]),
    listing("c", 0.0, 1.0, ["data c"]),
    listing("d", 9.0, 2.0, ["x"]),
  ])
  expect_report(input, """
    Average: 0.00 ± 0.58
    Agreement: consistent (scale factor 0.00, χ² 0.00 for 2 degrees of freedom)

    Included (3)
      a
      b
      c

    Excluded (1)
      d: shares 'x' with a, which is more precise (no correlation supplied)

    Removing one would change the band (1)
      a: discrepant without it (scale factor 3.00); lets in d
    """)
}

test "a result isn't named if the one that it replaced disagrees as much" with scenarios {
  input = submission_of([
    listing("new", 16.0, 1.0, ["x"], more: `, "replaces": ["old"]`),
    listing("old", 17.0, 1.5, ["x"]),
    listing("b", 10.0, 1.0, ["data b"]),
    listing("c", 10.6, 1.0, ["data c"]),
    listing("d", 9.8, 1.0, ["data d"]),
  ])
  expect_report(input, """
    Average: 11.60 ± 0.50
    Scaled: 11.6 ± 1.5
    Agreement: discrepant (scale factor 2.95, χ² 26.16 for 3 degrees of freedom)

    Included (4)
      new
      b
      c
      d

    Excluded (1)
      old: superseded by new

    Removing one would change the band (0)
    """)
}

test "an excluded result is named for the one that it supersedes" with scenarios {
  input = submission_of([
    listing("a", 10.0, 1.0, ["x"]),
    listing("b", 10.4, 1.0, ["data b"]),
    listing("c", 10.2, 1.0, ["data c"]),
    listing("new", 11.0, 1.5, ["x", "y"], more: `, "replaces": ["old"]`),
    listing("old", 19.0, 2.0, ["y"]),
  ])
  expect_report(input, """
    Average: 10.20 ± 0.58
    Agreement: consistent (scale factor 0.20, χ² 0.08 for 2 degrees of freedom)

    Included (3)
      a
      b
      c

    Excluded (2)
      new: shares 'x' with a, which is more precise (no correlation supplied)
      old: superseded by new

    Removing one would change the band (1)
      new: discrepant without it (scale factor 2.45); lets in old
    """)
}

test "one that's let in can push another out" with scenarios {
  input = submission_of([
    listing("a", 10.0, 1.0, ["x"]),
    listing("b", 19.0, 2.0, ["x", "y"]),
    listing("c", 11.0, 3.0, ["y"]),
    listing("d", 10.0, 1.0, ["data d"]),
    listing("e", 10.5, 1.0, ["data e"]),
  ])
  expect_report(input, """
    Average: 10.20 ± 0.57
    Agreement: consistent (scale factor 0.28, χ² 0.24 for 3 degrees of freedom)

    Included (4)
      a
      c
      d
      e

    Excluded (1)
      b: shares 'x' with a, which is more precise (no correlation supplied)

    Removing one would change the band (1)
      a: discrepant without it (scale factor 2.93); lets in b; pushes out c
    """)
}

test "a total correlation without a result leaves no average" with scenarios {
  input = submission_of([
    listing("a", 10.0, 1.0, ["x"]),
    listing("b", 10.4, 1.0, ["data b"]),
    listing("c", 10.2, 1.0, ["data c"]),
    listing("d", 10.0, 2.0, ["x"], more: `, "correlations": {"b": 1}`),
  ])
  expect_report(input, """
    Average: 10.20 ± 0.58
    Agreement: consistent (scale factor 0.20, χ² 0.08 for 2 degrees of freedom)

    Included (3)
      a
      b
      c

    Excluded (1)
      d: shares 'x' with a, which is more precise (no correlation supplied)

    Removing one would change the band (1)
      a: no average without it; lets in d
    """)
  expect_field(input, "pivotal", `[{"id":"a","lets_in":["d"],"pushes_out":[]}]`)
}

test "imprecise results don't dilute a disagreement" with scenarios {
  input = submission_of([
    listing("a", 10.0, 1.0, ["data a"]),
    listing("b", 14.0, 1.0, ["data b"]),
    listing("old 1", 12.0, 100.0, ["data old 1"]),
    listing("old 2", 12.0, 100.0, ["data old 2"]),
    listing("old 3", 12.0, 100.0, ["data old 3"]),
    listing("old 4", 12.0, 100.0, ["data old 4"]),
    listing("old 5", 12.0, 100.0, ["data old 5"]),
    listing("old 6", 12.0, 100.0, ["data old 6"]),
    listing("old 7", 12.0, 100.0, ["data old 7"]),
    listing("old 8", 12.0, 100.0, ["data old 8"]),
  ])
  expect_report(input, """
    Average: 12.00 ± 0.71
    Scaled: 12.0 ± 2.0
    Agreement: discrepant (scale factor 2.83, χ² 8.00 for 1 degree of freedom, among the 2 most precise)

    Included (10)
      a
      b
      old 1
      old 2
      old 3
      old 4
      old 5
      old 6
      old 7
      old 8

    Excluded (0)

    Removing one would change the band (2)
      a: consistent without it (scale factor 0.02)
      b: consistent without it (scale factor 0.02)
    """)
  expect_field(input, "graded_on", `["a","b"]`)
}

test "an imprecise result that's far off still shows" with scenarios {
  input = submission_of([
    listing("a", 10.0, 1.0, ["data a"]),
    listing("b", 10.4, 1.0, ["data b"]),
    listing("c", 110.0, 10.0, ["data c"]),
  ])
  expect_report(input, """
    Average: 10.70 ± 0.71
    Scaled: 10.7 ± 5.0
    Agreement: discrepant (scale factor 7.04, χ² 99.18 for 2 degrees of freedom)

    Included (3)
      a
      b
      c

    Excluded (0)

    Removing one would change the band (1)
      c: consistent without it (scale factor 0.28)
    """)
  expect_field(input, "graded_on", none)
}

test "the band without a result has its own cutoff" with scenarios {
  input = submission_of([
    listing("a", 10.0, 3.0, ["data a"]),
    listing("b", 20.0, 5.0, ["data b"]),
    listing("c", 12.0, 15.0, ["data c"]),
    listing("d", 13.0, 15.0, ["data d"]),
  ])
  expect_report(input, """
    Average: 12.6 ± 2.5
    Agreement: consistent (scale factor 0.99, χ² 2.94 for 3 degrees of freedom)

    Included (4)
      a
      b
      c
      d

    Excluded (0)

    Removing one would change the band (2)
      c: strained without it (scale factor 1.71)
      d: strained without it (scale factor 1.71)
    """)
}

// Like `listing`, with these members in its `shared_uncertainties`.
fn sharing(id: Str, value: F64, own: F64, sizes: Str, more: Str = "") -> Text {
  listing(id, value, own, ["data {id}"], `, "shared_uncertainties": {` + sizes + "}" + more)
}

fn expect_refusal(input: Str, message: Str) {
  with_tool(() => {
    outcome = run_command("", input: input)
    expect outcome.exit_code == 1 and outcome.stdout.is_empty()
    expect outcome.stderr.contains(message)
  })
}

test "a source needs a name that's given once, and a finite size" with scenarios {
  (sizes, message) = each(
    (`" ": 0`, "can't be blank"),
    (`"beam": 0, "beam": 0`, "appears twice"),
    (`"beam": "NaN"`, "must be finite"),
  )
  expect_refusal(submission_of([sharing("a", 10.0, 1.0, sizes)]), message)
}

test "two spellings of a source are refused, even if one is in a preprint" with scenarios {
  input = submission_of([
    sharing("a", 10.0, 1.0, `"beam energy": 1`),
    sharing("b", 11.0, 1.0, `"Beam-Energy": 1`).replace("published", "preprint"),
  ])
  expect_refusal(input, "the sources 'beam energy' and 'Beam-Energy' look like two spellings")
}

test "a common source doesn't hide contradictory coefficients" with scenarios {
  input = submission_of([
    sharing("a", 10.0, 1.0, `"beam": 5`, `, "correlations": {"b": -0.9, "c": -0.9}`),
    sharing("b", 11.0, 1.0, `"beam": 5`, `, "correlations": {"c": -0.9}`),
    sharing("c", 12.0, 1.0, `"beam": 5`),
  ])
  expect_refusal(input, "'c' with other included results are contradictory or total")
}

test "five results that share a beam energy, with their breakdown and without it" with scenarios {
  with_tool(() => {
    expect run_command("--breakdown", input: beam_example) == CommandResult { stdout: beam_report }
    expect run_command("", input: beam_example).stdout == beam_report.cut_text("\nWeights").0
  })
}

test "the breakdown lists just the sources that an included result carries" with scenarios {
  input = submission_of([
    sharing("c", 12.0, 2.0, `"model": -2, "beam": 1, "lattice": 0`),
    sharing("a", 10.0, 1.0, `"model": 2, "beam": 1`),
    sharing("b", 11.0, 1.0, `"recoil": 1.5, "beam": 0`).replace("[1]", "[1, 2]"),
    sharing("d", 30.0, 1.0, `"pileup": 1, "beam": 1`).replace("published", "preprint"),
  ])
  expect_report(
    input,
    """
      Average: 10.9 ± 1.3
      Agreement: consistent (scale factor 0.31, χ² 0.19 for 2 degrees of freedom)

      Included (3)
        c
        a
        b

      Excluded (1)
        d: the policy doesn't accept the status 'preprint'

      Removing one would change the band (0)

      Weights (3)
        a: 0.441
        b: 0.228
        c: 0.331

      Uncertainty by source (4)
        beam: 0.77 (2 results)
        model: 0.22 (2 results)
        recoil: 0.34 (1 result)
        unshared: 0.94
      """,
    options: "--breakdown",
  )
}

test "the screen and an overlap go by total uncertainties" with scenarios {
  input = submission_of([
    sharing("a", 15.0, 1.0, `"beam": 4`).replace("data a", "run 1"),
    sharing("b", 11.0, 3.0, `"beam": 1`).replace("data b", "run 1"),
    sharing("c", 10.0, 0.0, `"beam": 4`).replace("[0]", "[]"),
  ])
  expect_report(input, """
    Average: 10.7 ± 2.8
    Agreement: consistent (scale factor 0.24, χ² 0.06 for 1 degree of freedom)

    Included (2)
      b
      c

    Excluded (1)
      a: shares 'run 1' with b, which is more precise (no correlation supplied)

    Removing one would change the band (2)
      b: discrepant without it (scale factor 5.00); lets in a
      c: ungraded without it
    """)
}

test "a coefficient and a source can give a negative weight" with scenarios {
  input = submission_of([
    sharing("electrons", 10.0, 1.0, `"beam": 1`, `, "correlations": {"muons": 0.5}`)
      .replace("data electrons", "run 1"),
    sharing("muons", 13.0, 2.0, `"beam": 3`).replace("data muons", "run 1"),
  ])
  expect_report(
    input,
    """
      Average: 9.1 ± 1.2
      Scaled: 9.1 ± 1.4
      Agreement: strained (scale factor 1.13, χ² 1.29 for 1 degree of freedom)

      Included (2)
        electrons
        muons

      Excluded (0)

      Removing one would change the band (2)
        electrons: ungraded without it
        muons: ungraded without it

      Weights (2)
        electrons: 1.286
        muons: -0.286

      Uncertainty by source (2)
        beam: 0.43 (2 results)
        unshared: 1.12
      """,
    options: "--breakdown",
  )
}

test "without sources, the whole uncertainty is unshared" with scenarios {
  input = submission_of([listing("b", 20.0, 4.0, ["data b"]), listing("a", 10.0, 3.0, ["data a"])])
  expect_report(
    input,
    """
      Average: 13.6 ± 2.4
      Scaled: 13.6 ± 4.8
      Agreement: strained (scale factor 2.00, χ² 4.00 for 1 degree of freedom)

      Included (2)
        b
        a

      Excluded (0)

      Removing one would change the band (2)
        a: ungraded without it
        b: ungraded without it

      Weights (2)
        a: 0.640
        b: 0.360

      Uncertainty by source (1)
        unshared: 2.40
      """,
    options: "--breakdown",
  )
}

test "the cutoff for precise results goes by total uncertainties" with scenarios {
  input = submission_of([
    sharing("a", 10.0, 1.0, `"beam": 1`),
    sharing("b", 14.0, 1.0, `"beam": 1`),
    sharing("c", 12.0, 1.0, `"emulsion": 50`),
    sharing("d", 12.0, 1.0, `"emulsion": 50`),
  ])
  expect_report(input, """
    Average: 12.0 ± 1.2
    Scaled: 12.0 ± 3.5
    Agreement: discrepant (scale factor 2.83, χ² 8.00 for 1 degree of freedom, among the 2 most precise)

    Included (4)
      a
      b
      c
      d

    Excluded (0)

    Removing one would change the band (2)
      a: consistent without it (scale factor 0.03)
      b: consistent without it (scale factor 0.03)
    """)
}

test "in JSON, the breakdown adds three fields to the average, and nothing else" with scenarios {
  input = submission_of([sharing("a", 10.0, 3.0, `"beam": -4`)])
  added = `,"weights":[{"id":"a","weight":1}],`
    + `"sources":[{"name":"beam","uncertainty":4,"results":["a"]}],"unshared_uncertainty":3`
  with_tool(() => {
    plain = json.parse(run_command("--json", input: input).stdout).root().json()
    detailed = json.parse(run_command("--json --breakdown", input: input).stdout).root().json()
    expect detailed == plain.trim_suffix("}}") + added + "}}"
  })
}

test "a report with no average has no breakdown" with scenarios {
  input = submission_of([sharing("a", 10.0, 0.0, `"beam": 0`)])
  options = each("", "--json")
  with_tool(() => {
    expect run_command("--breakdown {options}", input: input)
      == CommandResult { stdout: run_command(options, input: input).stdout }
  })
}

// A sixteenth is halfway between two thousandths, and round-off leaves it on either side.
test "results that are alike are shown with the same weight" with scenarios {
  input = submission_of(List.filled_by(16, at => sharing("{at}", 10.0, 1.0, `"beam": 10`)))
  with_tool(() => {
    expect run_command("--breakdown", input: input).stdout.count(": 0.063\n") == 16
  })
}

fn pinning(ids: [Text], listings: [Text]) -> Text {
  submission_of(listings, more: `, "pinned": ` + json.encode(copy ids))
}

fn runs_and_their_combination() -> List<Text> {
  [
    listing("combined", 100.0, 4.0, ["Run 1", "Run 2"]),
    listing("run 1", 97.0, 5.0, ["Run 1"]),
    listing("run 2", 103.0, 5.0, ["Run 2"]),
    listing("other", 101.0, 6.0, ["Other"]),
  ]
}

test "two pinned runs displace their combination" with scenarios {
  expect_report(pinning(["run 1", "run 2"], runs_and_their_combination()), """
    Average: 100.3 ± 3.0
    Agreement: consistent (scale factor 0.61, χ² 0.74 for 2 degrees of freedom)

    Included (3)
      run 1
      run 2
      other

    Excluded (1)
      combined: shares 'Run 1' with run 1, which is pinned (no correlation supplied)

    Removing one would change the band (0)
    """)
}

test "pinning one run lets the other in too, and they're weighted alike" with scenarios {
  expect_report(
    pinning(["run 1", "run 1"], runs_and_their_combination()),
    """
      Average: 100.3 ± 3.0
      Agreement: consistent (scale factor 0.61, χ² 0.74 for 2 degrees of freedom)

      Included (3)
        run 1
        run 2
        other

      Excluded (1)
        combined: shares 'Run 1' with run 1, which is pinned (no correlation supplied)

      Removing one would change the band (0)

      Weights (3)
        other: 0.258
        run 1: 0.371
        run 2: 0.371

      Uncertainty by source (1)
        unshared: 3.05
      """,
    options: "--breakdown",
  )
}

test "an empty list of pins leaves it to the preferences" with scenarios {
  expect_report(pinning([], runs_and_their_combination()), """
    Average: 100.3 ± 3.3
    Agreement: consistent (scale factor 0.14, χ² 0.02 for 1 degree of freedom)

    Included (2)
      combined
      other

    Excluded (2)
      run 1: shares 'Run 1' with combined, which is more precise (no correlation supplied)
      run 2: shares 'Run 2' with combined, which is more precise (no correlation supplied)

    Removing one would change the band (1)
      other: ungraded without it
    """)
}

test "a pin doesn't pass the screen, save a superseded result or go to its heir" with scenarios {
  input = pinning(
    ["talk", "old"],
    [
      listing("talk", 10.0, 1.0, ["A"]).replace("published", "conference"),
      listing("old", 11.0, 3.0, ["B"]),
      listing("new", 12.0, 2.0, ["B"], more: `, "replaces": ["old"]`),
      listing("rival", 12.5, 1.0, ["B"]),
      listing("paper", 11.5, 2.0, ["A"]),
    ],
  )
  expect_report(input, """
    Average: 12.30 ± 0.89
    Agreement: consistent (scale factor 0.45, χ² 0.20 for 1 degree of freedom)

    Included (2)
      rival
      paper

    Excluded (3)
      talk: the policy doesn't accept the status 'conference'
      old: superseded by new
      new: shares 'B' with rival, which is more precise (no correlation supplied)

    Removing one would change the band (1)
      paper: ungraded without it
    """)
}

test "a result needn't give way to a pinned one if their correlation is supplied" with scenarios {
  input = pinning(
    ["electrons"],
    [
      listing("electrons", 20.0, 4.0, ["A"]),
      listing("muons", 22.0, 3.0, ["A"], more: `, "correlations": {"electrons": 0.25}`),
      listing("recoil", 21.0, 1.0, ["A"]),
    ],
  )
  expect_report(input, """
    Average: 21.4 ± 2.7
    Agreement: consistent (scale factor 0.46, χ² 0.21 for 1 degree of freedom)

    Included (2)
      electrons
      muons

    Excluded (1)
      recoil: shares 'A' with electrons, which is pinned (no correlation supplied)

    Removing one would change the band (2)
      electrons: ungraded without it; lets in recoil; pushes out muons
      muons: ungraded without it
    """)
}

test "an overlap names the most preferred pinned result, before any other" with scenarios {
  input = pinning(
    ["first", "second"],
    [
      listing("best", 50.0, 1.0, ["B"]),
      listing("global", 50.5, 2.0, ["B", "A", "C"]),
      listing("first", 62.0, 4.0, ["A"]),
      listing("second", 51.0, 3.0, ["C"]),
      listing("refit", 50.0, 2.5, ["A"]),
    ],
  )
  expect_report(input, """
    Average: 50.73 ± 0.92
    Scaled: 50.7 ± 1.9
    Agreement: discrepant (scale factor 2.06, χ² 8.48 for 2 degrees of freedom)

    Included (3)
      best
      first
      second

    Excluded (2)
      global: shares 'C' with second, which is pinned (no correlation supplied)
      refit: shares 'A' with first, which is pinned (no correlation supplied)

    Removing one would change the band (1)
      first: consistent without it (scale factor 0.23); lets in refit
    """)
}

test "in JSON, an overlap says that a pin decided it" with scenarios {
  input = pinning(["a"], [listing("a", 1.0, 2.0, ["A"]), listing("b", 2.0, 1.0, ["A"])])
  expect_report(
    input,
    """
      \{
        "unit": "",
        "entries": [
          \{
            "id": "a",
            "verdict": "included"
          },
          \{
            "id": "b",
            "verdict": \{
              "excluded": \{
                "overlaps": \{
                  "winner": "a",
                  "data_set": "A",
                  "decided_by": "pinned"
                }
              }
            }
          }
        ],
        "average": \{
          "value": 1,
          "uncertainty": 2,
          "scaled_uncertainty": 2,
          "chi_squared": 0,
          "degrees_of_freedom": 0,
          "band": "ungraded",
          "pivotal": []
        }
      }
      """,
    options: "--json",
  )
}

test "pinned isn't a preference" with scenarios {
  input = submission_of([]).replace("smallest_uncertainty", "pinned")
  expect_refusal(input, "must be smallest_uncertainty, newest, best_status or most_data_sets")
}

test "the first unknown pin is named" with scenarios {
  input = pinning(["run 1", "run 3", "Run 2"], runs_and_their_combination())
  expect_refusal(input, "the policy pins 'run 3', which wasn't submitted")
}

test "a curly apostrophe doesn't hide a common data set" with scenarios {
  input = submission_of([
    listing("a", 10.0, 1.0, ["ψ' scan"]),
    listing("b", 11.0, 1.0, ["ψ\u{2019} scan"]),
  ])
  expect_refusal(input, "the data sets 'ψ' scan' and 'ψ\u{2019} scan' look like two spellings")
}

test "a double prime doesn't hide a common source" with scenarios {
  input = submission_of([
    sharing("a", 10.0, 0.1, `"ψ'' mass": 1`),
    sharing("b", 11.0, 0.1, `"ψ\u2033 mass": 1`),
  ])
  expect_refusal(input, "the sources 'ψ'' mass' and 'ψ\u{2033} mass' look like two spellings")
}

test "a nearly total correlation gets a caution" with scenarios {
  input = submission_of([
    listing("run 2", 103.0, 5.0, ["Run 2"]),
    listing(
      "combined",
      100.1,
      3.5,
      ["Run 1", "Run 2"],
      more: `, "correlations": {"run 1": 0.707, "run 2": 0.707}`,
    ),
    listing("run 1", 97.0, 5.0, ["Run 1"]),
  ])
  expect_report(input, """
    Average: 102.5 ± 3.0
    Scaled: 102.5 ± 3.6
    Agreement: strained (scale factor 1.17, χ² 2.72 for 2 degrees of freedom)
    Caution: check the correlations, which give a weight below -1 to run 1, run 2

    Included (3)
      run 2
      combined
      run 1

    Excluded (0)

    Removing one would change the band (3)
      combined: consistent without it (scale factor 0.85)
      run 1: consistent without it (scale factor 0.82)
      run 2: consistent without it (scale factor 0.88)
    """)
  expect_field(input, "large_negative_weights", `["run 1","run 2"]`)
}

test "a weight of -1 gets no caution, and primes and stars tell names apart" with scenarios {
  input = submission_of([
    listing("a", 10.0, 4.0, ["ψ scan", "D run"], more: `, "correlations": {"b": 0.95}`),
    listing("b", 11.0, 5.0, ["ψ' scan", "ψ'' scan", "D* run"]),
  ])
  expect_report(
    input,
    """
      Average: 9.0 ± 3.6
      Agreement: consistent (scale factor 0.58, χ² 0.33 for 1 degree of freedom)

      Included (2)
        a
        b

      Excluded (0)

      Removing one would change the band (2)
        a: ungraded without it
        b: ungraded without it

      Weights (2)
        a: 2.000
        b: -1.000

      Uncertainty by source (1)
        unshared: 3.61
      """,
    options: "--breakdown",
  )
  expect_field(input, "large_negative_weights", none)
}

// The ids whose weights a printed breakdown shows as below -1.000.
fn shown_below_minus_one(report: Str) -> List<Text> {
  weights = report.cut_text("\nWeights").1 else panic("there's a breakdown")
  weights.cut_text("\n\n").0.lines()[1..].filter_map(line => {
    (id, shown) = line.trim().cut_text(": ")
    weight = shown?.to_float() else panic("a weight is a number")
    if weight < -1.0 { Text(id) } else { none }
  })
}

// Checks the caution against the breakdown, in each form of the report. Returns whom it names.
fn expect_true_caution(input: Str) -> List<Text> {
  ids = shown_below_minus_one(run_command("--breakdown", input: input).stdout).sorted()
  caution = "Caution: check the correlations, which give a weight below -1 to {ids.join(", ")}"
  for options in ["", "--breakdown"] {
    text = run_command(options, input: input).stdout
    from_agreement = text.cut_text("\n\n").0.cut_text("Agreement").1 else panic("it's graded")
    report = json.parse(run_command("--json {options}", input: input).stdout)
    field = report.at("average").get("large_negative_weights")?.json()
    if ids.is_empty() {
      expect not text.contains("Caution") and field is none
    } else {
      expect from_agreement.lines()[1..] == [caution] and field == json.encode(ids)
    }
  }

  ids
}

test "the caution begins where a weight rounds to -1.001" with scenarios {
  weight = each(-0.9995, -1.0, -1.0004, -1.000499, -1.0005, -1.0006, -3.9)
  coefficient = (41.0 * weight - 16.0) / (40.0 * weight - 20.0)
  input = submission_of([
    listing("a", 10.0, 4.0, ["x"], more: `, "correlations": {"b": ` + "{coefficient}}"),
    listing("b", 11.0, 5.0, ["x"]),
  ])
  with_tool(() => {
    expect expect_true_caution(input).has("b") == (weight <= -1.0005)
  })
}

// A large source that they carry at slightly different sizes gives results large weights.
test "a report has the caution exactly when its breakdown shows a weight below -1.000"
    with scenarios {
  with_tool(() => {
    var rng = random.new(1), counts = Set<Int>()
    for _ in 0..40 {
      ids = rng.sample(["a", "b", "c", "d", "e"], rng.between(1, 5))
      listings = ids.map(
        id => sharing(id, rng.normal(), 0.5 + rng.float(), `"beam": ` + "{rng.between(20, 26)}")
      )
      counts.add(expect_true_caution(submission_of(listings)).size)
    }

    expect counts.has(0) and counts.has(1) and counts.has(2)
  })
}

test "values whose difference a float can't hold are refused" with scenarios {
  input = submission_of([
    listing("b", 7.0, 0.01, ["data b"]).replace("7", "429228004229872.97"),
    listing("a", 7.0, 0.01, ["data a"]).replace("7", "429228004229873.03"),
  ])
  expect_refusal(
    input,
    "'a' is too precise for its value, so subtract a common offset from the values",
  )
}

test "a halfway factor rounds up at the digits of the proton's mass" with scenarios {
  input = submission_of([
    listing("a", 1.0072764665789, 1.2e-11, ["data a"]),
    listing("b", 1.007276466599, 1.6e-11, ["data b"]),
  ])
  expect_report(input, """
    Average: 1.0072764665861e+00 ± 9.6e-12
    Scaled: 1.0072764665861e+00 ± 9.7e-12
    Agreement: strained (scale factor 1.01, χ² 1.01 for 1 degree of freedom)

    Included (2)
      a
      b

    Excluded (0)

    Removing one would change the band (2)
      a: ungraded without it
      b: ungraded without it
    """)
}

test "a halfway factor rounds up at 15 digits, and at the other limit" with scenarios {
  input = submission_of([
    listing("a", 1.00115965218059, 1.2e-12, ["data a"]),
    listing("b", 1.0011596521846, 1.6e-12, ["data b"]),
  ])
  expect_report(input, """
    Average: 1.00115965218203e+00 ± 9.6e-13
    Scaled: 1.0011596521820e+00 ± 1.9e-12
    Agreement: discrepant (scale factor 2.01, χ² 4.02 for 1 degree of freedom)

    Included (2)
      a
      b

    Excluded (0)

    Removing one would change the band (2)
      a: ungraded without it
      b: ungraded without it
    """)
}

test "an average that shows as zero has no minus sign" with scenarios {
  input = submission_of([
    listing("a", -0.01, 1.0, ["data a"], more: `, "replaces": ["old"]`),
    listing("old", 3.0, 1e-15, ["data old"]),
  ])
  expect_report(input, """
    Average: 0.0 ± 1.0
    Agreement: ungraded (a single result)

    Included (1)
      a

    Excluded (1)
      old: superseded by a

    Removing one would change the band (1)
      a: no average without it; lets in old
    """)
}

test "nor has a weight that's too small for a float, in JSON" with scenarios {
  input = submission_of([
    listing("a", 0.0, 1e-200, ["x"], more: `, "correlations": {"b": 0.5}`),
    listing("b", 0.0, 1e200, ["x"]),
  ])
  with_tool(() => {
    report = json.parse(run_command("--json --breakdown", input: input).stdout)
    expect report.at("average").at("weights").item(1).json() == `{"id":"b","weight":0}`
  })
}
