// Submissions that don't make sense, and the messages that they get.
import server/scenarios
import ./helpers { expect_refusal, listing, submission_of }

test "two results that replace each other are refused" with scenarios {
  input = submission_of([
    listing("a", "10", [1.0], replaces: ["b"]),
    listing("b", "11", [1.0], replaces: ["a"]),
  ])
  expect_refusal(input, "replacements form a circle")
}

test "two different correlations for one pair are refused" with scenarios {
  input = submission_of([
    listing("a", "10", [1.0], correlations: [("b", 0.5)]),
    listing("b", "11", [1.0], correlations: [("a", 0.4)]),
  ])
  expect_refusal(input, "'a' and 'b' give different correlations with each other")
}

fn one_carrying(sources: [(Str, F64)]) -> Text {
  submission_of([listing("a", "10", [1.0], sources: sources)])
}

test "a source needs a name that's given once, and a finite size" with scenarios {
  expect_refusal(one_carrying([(" ", 0.0)]), "can't be blank")
  expect_refusal(one_carrying([("beam", 0.0), ("beam", 0.0)]), "appears twice")
  expect_refusal(one_carrying([("beam", F64.nan())]), "must be finite")
}

test "a common source doesn't hide contradictory coefficients" with scenarios {
  input = submission_of([
    listing("a", "10", [1.0], correlations: [("b", -0.9), ("c", -0.9)], sources: [("beam", 5.0)]),
    listing("b", "11", [1.0], correlations: [("c", -0.9)], sources: [("beam", 5.0)]),
    listing("c", "12", [1.0], sources: [("beam", 5.0)]),
  ])
  expect_refusal(input, "'c' with other included results are contradictory or total")
}

test "two spellings of a source are refused, even if one is in a preprint" with scenarios {
  input = submission_of([
    listing("a", "10", [1.0], sources: [("beam energy", 1.0)]),
    listing("b", "11", [1.0], status: "preprint", sources: [("Beam-Energy", 1.0)]),
  ])
  expect_refusal(input, "the sources 'beam energy' and 'Beam-Energy' look like two spellings")
}

test "a curly apostrophe doesn't hide a common data set" with scenarios {
  input = submission_of([
    listing("a", "10", [1.0], data_sets: ["ψ' scan"]),
    listing("b", "11", [1.0], data_sets: ["ψ\u{2019} scan"]),
  ])
  expect_refusal(input, "the data sets 'ψ' scan' and 'ψ\u{2019} scan' look like two spellings")
}

test "a double prime doesn't hide a common source, even as a JSON escape" with scenarios {
  escaped = `{"id": "b", "year": 2020, "status": "published", "value": 11, "uncertainties": [0.1], `
    + `"data_sets": ["data b"], "shared_uncertainties": {"ψ\u2033 mass": 1}}`
  input = submission_of([listing("a", "10", [0.1], sources: [("ψ'' mass", 1.0)]), escaped])
  expect_refusal(input, "the sources 'ψ'' mass' and 'ψ\u{2033} mass' look like two spellings")
}
