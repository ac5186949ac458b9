// These tests run the real main on a simulated machine, with the files in examples/. Those in
// end_to_end/ write their own submissions, and have a file for each subject.
import server/scenarios { CommandResult, run_command, start_command }

const example: Str = embed "../examples/boson.json"
const example_report: Str = embed "../examples/boson.txt"
const beam_example: Str = embed "../examples/beam.json"
const beam_report: Str = embed "../examples/beam.txt"
const first_example: Str = embed "../examples/meson.json"
const first_report: Str = embed "../examples/meson.txt"
const readme: Str = embed "../README.md"

pub fn with_tool(scene: fn()) {
  scenarios.run(main, autostart: false, files: [("boson.json", example)], scene)
}

test "the example's report, from a file or from standard input" with scenarios {
  with_tool(() => {
    expect run_command("boson.json") == CommandResult { stdout: example_report }
    expect run_command("", input: example) == CommandResult { stdout: example_report }
  })
}

test "five results that share a beam energy, with their breakdown and without it" with scenarios {
  with_tool(() => {
    expect run_command("--breakdown", input: beam_example) == CommandResult { stdout: beam_report }
    expect run_command("", input: beam_example).stdout == beam_report.cut_text("\nWeights").0
  })
}

fn is_in_readme(block: Str) -> Bool { readme.replace("\n    ", "\n").contains("\n{block}\n") }

test "README.md's examples run as they're shown" with scenarios {
  expect is_in_readme(first_example) and is_in_readme(first_report) and is_in_readme(beam_report)
  with_tool(() => {
    expect run_command("", input: first_example) == CommandResult { stdout: first_report }
  })
}

test "the report as JSON" with scenarios {
  with_tool(() => {
    report = json.parse(run_command("--json boson.json").stdout)
    expect report.at("entries").item(0).json()
      == `{"id":"Alder 2012","verdict":{"excluded":{"superseded":"Alder 2022"}}}`
    expect report.at("average").at("value").float().is_near(80.41216036, 1e-8)
    expect report.at("average").at("pivotal").json()
      == `[{"id":"Alder 2022","band_without":"consistent","scale_factor_without":0.64,`
        + `"lets_in":["Alder 2012"],"pushes_out":[]}]`
  })
}

test "the policy sets the bands" with scenarios {
  input = example.replace(`"preferences"`, `"band_limits": {"strained": 3}, "preferences"`)
  with_tool(() => {
    expect run_command("", input: input).stdout.contains("Agreement: strained")
  })
}

test "a single included result is ungraded" with scenarios {
  input = example.replace(`["published", "accepted"]`, `["preprint"]`)
  with_tool(() => {
    expect run_command("", input: input).stdout.lines()[..2]
      == ["Average: 80.360 ± 0.010 GeV", "Agreement: ungraded (a single result)"]
  })
}

// Each is one change to the example, and part of the message that it gets.
table Slip          | from: Str        | to: Str        | message: Str {
  misspelled_field  | `"replaces"`     | `"replace"`    | "replace isn't allowed here"
  negative_error    | "0.012"          | "-0.012"       | "must be finite, and 0 or more"
  not_a_number      | "80.387"         | `"NaN"`        | "must be finite"
  large_correlation | "0.4 }"          | "1.4 }"        | "must be from -1 to 1"
  total_correlation | "0.4 }"          | "1 }"          | "'Birch muons' with other included results"
  accepts_retracted | `"accepted"]`    | `"retracted"]` | "can't include retracted"
  unknown_id        | `["Alder 2012"]` | `["Alder"]`    | "refers to 'Alder', which wasn't submitted"
  overflow          | "80.433"         | "1e200"        | "too large, too small or too far apart"
}

test "a slip is refused, and no report is printed" with scenarios {
  slip = each(Slip.all)
  with_tool(() => {
    outcome = run_command("", input: example.replace(slip.from, slip.to))
    expect outcome.exit_code == 1 and outcome.stdout.is_empty()
    expect outcome.stderr.contains(slip.message)
  })
}

test "a damaged submission is reviewed or refused, without a panic" (position: u16, byte: u8?) {
  var input = copy each(example, beam_example).bytes
  at = Int(position) % input.size
  if byte is some(changed) { input[at] = changed } else { input.truncate(at) }
  submission = submissions.parse(input) catch _ { return }
  report = averaging.review(submission.measurements, submission.policy) catch _ { return }
  expect printing.report_text(report, submission.unit).contains("Included")
}

test "a file that can't be read ends the tool with 2" with scenarios {
  with_tool(() => {
    expect run_command("x")
      == CommandResult { exit_code: 2, stderr: "average: \"x\": no such file or folder\n" }
  })
}

test "a reader that goes away ends the tool with 141" with scenarios {
  with_tool(() => {
    process = start_command("boson.json")
    process.close_output()
    expect process.wait_for_exit(1m) == 141
  })
}
