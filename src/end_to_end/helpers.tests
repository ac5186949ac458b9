// Writes submissions as a reviewer would, and checks what the command makes of them.
import json { Json }
import server/scenarios { CommandResult, run_command }
import ../main { with_tool }

// These aren't the library's types, so that renaming a field there fails a test.
pub data Policy {
  accepted_statuses: List<Text> = ["published"],
  accepted_assumptions: List<Text>? = none,
  preferences: List<Text> = ["smallest_uncertainty"],
  band_limits: BandLimits? = none,
  pinned: List<Text>? = none,
}

pub data BandLimits { consistent: F64, strained: F64 }

Policy is Json

pub fn submission_of(listings: [Text], policy: Policy = Policy {}, unit: Str = "") -> Text {
  var members: List<Text> = [
    member("policy", policy),
    `"measurements": [` + listings.join(", ") + "]",
  ]
  if not unit.is_empty() { members.push(member("unit", Text(unit))) }
  object_of(members)
}

// A measurement's JSON. Its value is text, which can have more digits than a float. Unless
// `data_sets` is given, it has a data set to itself.
pub fn listing(
  id: Str,
  value: Str,
  uncertainties: List<F64>,
  data_sets: List<Text>? = none,
  year: Int = 2020,
  status: Str = "published",
  assumptions: List<Text> = [],
  replaces: List<Text> = [],
  correlations: [(Str, F64)] = [],
  sources: [(Str, F64)] = [],
) -> Text {
  var members: List<Text> = [
    member("id", Text(id)),
    member("year", year),
    member("status", Text(status)),
    `"value": ` + value,
    member("uncertainties", uncertainties),
    member("data_sets", data_sets else ["data {id}"]),
  ]
  if not assumptions.is_empty() { members.push(member("assumptions", assumptions)) }
  if not replaces.is_empty() { members.push(member("replaces", replaces)) }
  if not correlations.is_empty() { members.push(`"correlations": ` + by_name(correlations)) }
  if not sources.is_empty() { members.push(`"shared_uncertainties": ` + by_name(sources)) }
  object_of(members)
}

// Unlike a Map, this can give a name twice.
fn by_name(numbers: [(Str, F64)]) -> Text {
  object_of(numbers.map(((name, number)) => member(name, number)))
}

fn member<T: Json>(name: Str, value: T) -> Text { "{json.quote(name)}: {json.encode(value)}" }

fn object_of(members: [Text]) -> Text { `{` + members.join(", ") + "}" }

pub fn expect_report(input: Str, report: Str, options: Str = "") {
  with_tool(() => {
    expect run_command(options, input: input) == CommandResult { stdout: report + "\n" }
  })
}

// Checks the JSON of one field of the average, or that there's no such field.
pub fn expect_field(input: Str, name: Str, value: Str?) {
  with_tool(() => {
    report = json.parse(run_command("--json", input: input).stdout)
    expect report.at("average").get(name)?.json() == value
  })
}

pub fn expect_refusal(input: Str, message: Str) {
  with_tool(() => {
    outcome = run_command("", input: input)
    expect outcome.exit_code == 1 and outcome.stdout.is_empty()
    expect outcome.stderr.contains(message)
  })
}
