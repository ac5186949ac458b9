// Writes submissions as a reviewer would, and checks what the command makes of them.
import json
import server/scenarios { CommandResult, run_command }
import ../main { with_tool }

// A published measurement's JSON, which ends with any `more` fields.
pub fn listing(id: Str, value: F64, uncertainty: F64, data_sets: [Text], more: Str = "") -> Text {
  """
    \{"id": "{id}", "year": 2020, "status": "published", "value": {value},
    "uncertainties": [{uncertainty}], "data_sets": {json.encode(copy data_sets)}{more}}
    """
}

// Like `listing`, with these members in its `shared_uncertainties`.
pub fn sharing(id: Str, value: F64, own: F64, sizes: Str, more: Str = "") -> Text {
  listing(id, value, own, ["data {id}"], `, "shared_uncertainties": {` + sizes + "}" + more)
}

// The policy ends with any `more` fields.
pub fn submission_of(listings: [Text], more: Str = "") -> Text {
  policy = `"accepted_statuses": ["published"], "preferences": ["smallest_uncertainty"]` + more
  `{"policy": {` + policy + `}, "measurements": [` + listings.join(", ") + "]}"
}

pub fn expect_report(input: Str, report: Str, options: Str = "") {
  with_tool(() => {
    expect run_command(options, input: input) == CommandResult { stdout: report + "\n" }
  })
}

// Checks the JSON of one field of the average, or that there's no such field.
pub fn expect_field(input: Str, name: Str, value: Str?) {
  with_tool(() => {
    report = json.parse(run_command("--json", input: input).stdout)
    expect report.at("average").get(name)?.json() == value
  })
}

pub fn expect_refusal(input: Str, message: Str) {
  with_tool(() => {
    outcome = run_command("", input: input)
    expect outcome.exit_code == 1 and outcome.stdout.is_empty()
    expect outcome.stderr.contains(message)
  })
}
