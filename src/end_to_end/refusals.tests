// Submissions that don't make sense, and the messages that they get.
import server/scenarios
import ./helpers { expect_refusal, listing, sharing, submission_of }

test "a source needs a name that's given once, and a finite size" with scenarios {
  (sizes, message) = each(
    (`" ": 0`, "can't be blank"),
    (`"beam": 0, "beam": 0`, "appears twice"),
    (`"beam": "NaN"`, "must be finite"),
  )
  expect_refusal(submission_of([sharing("a", 10.0, 1.0, sizes)]), message)
}

test "a common source doesn't hide contradictory coefficients" with scenarios {
  input = submission_of([
    sharing("a", 10.0, 1.0, `"beam": 5`, `, "correlations": {"b": -0.9, "c": -0.9}`),
    sharing("b", 11.0, 1.0, `"beam": 5`, `, "correlations": {"c": -0.9}`),
    sharing("c", 12.0, 1.0, `"beam": 5`),
  ])
  expect_refusal(input, "'c' with other included results are contradictory or total")
}

test "two spellings of a source are refused, even if one is in a preprint" with scenarios {
  input = submission_of([
    sharing("a", 10.0, 1.0, `"beam energy": 1`),
    sharing("b", 11.0, 1.0, `"Beam-Energy": 1`).replace("published", "preprint"),
  ])
  expect_refusal(input, "the sources 'beam energy' and 'Beam-Energy' look like two spellings")
}

test "a curly apostrophe doesn't hide a common data set" with scenarios {
  input = submission_of([
    listing("a", 10.0, 1.0, ["ψ' scan"]),
    listing("b", 11.0, 1.0, ["ψ\u{2019} scan"]),
  ])
  expect_refusal(input, "the data sets 'ψ' scan' and 'ψ\u{2019} scan' look like two spellings")
}

test "a double prime doesn't hide a common source" with scenarios {
  input = submission_of([
    sharing("a", 10.0, 0.1, `"ψ'' mass": 1`),
    sharing("b", 11.0, 0.1, `"ψ\u2033 mass": 1`),
  ])
  expect_refusal(input, "the sources 'ψ'' mass' and 'ψ\u{2033} mass' look like two spellings")
}
