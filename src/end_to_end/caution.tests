// The caution that a weight below -1 gets.
import json
import random
import server/scenarios { run_command }
import ../main { with_tool }
import ./helpers { expect_field, expect_report, listing, submission_of }

// The ids whose weights a printed breakdown shows as below -1.000.
fn shown_below_minus_one(report: Str) -> List<Text> {
  weights = report.cut_text("\nWeights").1 else panic("there's a breakdown")
  weights.cut_text("\n\n").0.lines()[1..].filter_map(line => {
    (id, shown) = line.trim().cut_text(": ")
    weight = shown?.to_float() else panic("a weight is a number")
    if weight < -1.0 { Text(id) } else { none }
  })
}

// Checks the caution against the breakdown, in each form of the report. Returns whom it names.
fn expect_true_caution(input: Str) -> List<Text> {
  ids = shown_below_minus_one(run_command("--breakdown", input: input).stdout).sorted()
  caution = "Caution: check the correlations, which give a weight below -1 to {ids.join(", ")}"
  for options in ["", "--breakdown"] {
    text = run_command(options, input: input).stdout
    from_agreement = text.cut_text("\n\n").0.cut_text("Agreement").1 else panic("it's graded")
    report = json.parse(run_command("--json {options}", input: input).stdout)
    field = report.at("average").get("large_negative_weights")?.json()
    if ids.is_empty() {
      expect not text.contains("Caution") and field is none
    } else {
      expect from_agreement.lines()[1..] == [caution] and field == json.encode(ids)
    }
  }

  ids
}

test "a nearly total correlation gets a caution" with scenarios {
  with_runs = [("run 1", 0.707), ("run 2", 0.707)]
  input = submission_of([
    listing("run 2", "103", [5.0], data_sets: ["Run 2"]),
    listing("combined", "100.1", [3.5], data_sets: ["Run 1", "Run 2"], correlations: with_runs),
    listing("run 1", "97", [5.0], data_sets: ["Run 1"]),
  ])
  expect_report(input, """
    Average: 102.5 ± 3.0
    Scaled: 102.5 ± 3.6
    Agreement: strained (scale factor 1.17, χ² 2.72 for 2 degrees of freedom)
    Caution: check the correlations, which give a weight below -1 to run 1, run 2

    Included (3)
      run 2
      combined
      run 1

    Excluded (0)

    Removing one would change the band (3)
      combined: consistent without it (scale factor 0.85)
      run 1: consistent without it (scale factor 0.82)
      run 2: consistent without it (scale factor 0.88)
    """)
  expect_field(input, "large_negative_weights", `["run 1","run 2"]`)
}

test "a weight of -1 gets no caution" with scenarios {
  input = submission_of([
    listing("a", "10", [4.0], correlations: [("b", 0.95)]),
    listing("b", "11", [5.0]),
  ])
  expect_report(
    input,
    """
      Average: 9.0 ± 3.6
      Agreement: consistent (scale factor 0.58, χ² 0.33 for 1 degree of freedom)

      Included (2)
        a
        b

      Excluded (0)

      Removing one would change the band (2)
        a: ungraded without it
        b: ungraded without it

      Weights (2)
        a: 2.000
        b: -1.000

      Uncertainty by source (1)
        unshared: 3.61
      """,
    options: "--breakdown",
  )
  expect_field(input, "large_negative_weights", none)
}

test "the caution begins where a weight rounds to -1.001" with scenarios {
  weight = each(-0.9995, -1.0, -1.0004, -1.000499, -1.0005, -1.0006, -3.9)
  coefficient = (41.0 * weight - 16.0) / (40.0 * weight - 20.0)
  input = submission_of([
    listing("a", "10", [4.0], data_sets: ["x"], correlations: [("b", coefficient)]),
    listing("b", "11", [5.0], data_sets: ["x"]),
  ])
  with_tool(() => {
    expect expect_true_caution(input).has("b") == (weight <= -1.0005)
  })
}

// A large source that they carry at slightly different sizes gives results large weights.
test "a report has the caution exactly when its breakdown shows a weight below -1.000"
    with scenarios {
  with_tool(() => {
    var rng = random.new(1), counts = Set<Int>()
    for _ in 0..40 {
      ids = rng.sample(["a", "b", "c", "d", "e"], rng.between(1, 5))
      listings = ids.map(id => {
        (value, own, beam) = (rng.normal(), 0.5 + rng.float(), F64(rng.between(20, 26)))
        listing(id, "{value}", [own], sources: [("beam", beam)])
      })

      counts.add(expect_true_caution(submission_of(listings)).size)
    }

    expect counts.has(0) and counts.has(1) and counts.has(2)
  })
}
