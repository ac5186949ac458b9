// Results that the policy pins.
import server/scenarios
import ./helpers { Policy, expect_refusal, expect_report, listing, submission_of }

fn runs_and_their_combination() -> List<Text> {
  [
    listing("combined", "100", [4.0], data_sets: ["Run 1", "Run 2"]),
    listing("run 1", "97", [5.0], data_sets: ["Run 1"]),
    listing("run 2", "103", [5.0], data_sets: ["Run 2"]),
    listing("other", "101", [6.0], data_sets: ["Other"]),
  ]
}

test "two pinned runs displace their combination" with scenarios {
  input = submission_of(runs_and_their_combination(), Policy { pinned: ["run 1", "run 2"] })
  expect_report(input, """
    Average: 100.3 ± 3.0
    Agreement: consistent (scale factor 0.61, χ² 0.74 for 2 degrees of freedom)

    Included (3)
      run 1
      run 2
      other

    Excluded (1)
      combined: shares 'Run 1' with run 1, which is pinned (no correlation supplied)

    Removing one would change the band (0)
    """)
}

test "pinning one run lets the other in too, and they're weighted alike" with scenarios {
  input = submission_of(runs_and_their_combination(), Policy { pinned: ["run 1", "run 1"] })
  expect_report(
    input,
    """
      Average: 100.3 ± 3.0
      Agreement: consistent (scale factor 0.61, χ² 0.74 for 2 degrees of freedom)

      Included (3)
        run 1
        run 2
        other

      Excluded (1)
        combined: shares 'Run 1' with run 1, which is pinned (no correlation supplied)

      Removing one would change the band (0)

      Weights (3)
        other: 0.258
        run 1: 0.371
        run 2: 0.371

      Uncertainty by source (1)
        unshared: 3.05
      """,
    options: "--breakdown",
  )
}

test "an empty list of pins leaves it to the preferences" with scenarios {
  input = submission_of(runs_and_their_combination(), Policy { pinned: [] })
  expect_report(input, """
    Average: 100.3 ± 3.3
    Agreement: consistent (scale factor 0.14, χ² 0.02 for 1 degree of freedom)

    Included (2)
      combined
      other

    Excluded (2)
      run 1: shares 'Run 1' with combined, which is more precise (no correlation supplied)
      run 2: shares 'Run 2' with combined, which is more precise (no correlation supplied)

    Removing one would change the band (1)
      other: ungraded without it
    """)
}

test "a pin doesn't pass the screen, save a superseded result or go to its heir" with scenarios {
  listings = [
    listing("talk", "10", [1.0], data_sets: ["A"], status: "conference"),
    listing("old", "11", [3.0], data_sets: ["B"]),
    listing("new", "12", [2.0], data_sets: ["B"], replaces: ["old"]),
    listing("rival", "12.5", [1.0], data_sets: ["B"]),
    listing("paper", "11.5", [2.0], data_sets: ["A"]),
  ]
  input = submission_of(listings, Policy { pinned: ["talk", "old"] })
  expect_report(input, """
    Average: 12.30 ± 0.89
    Agreement: consistent (scale factor 0.45, χ² 0.20 for 1 degree of freedom)

    Included (2)
      rival
      paper

    Excluded (3)
      talk: the policy doesn't accept the status 'conference'
      old: superseded by new
      new: shares 'B' with rival, which is more precise (no correlation supplied)

    Removing one would change the band (1)
      paper: ungraded without it
    """)
}

test "a result needn't give way to a pinned one if their correlation is supplied" with scenarios {
  listings = [
    listing("electrons", "20", [4.0], data_sets: ["A"]),
    listing("muons", "22", [3.0], data_sets: ["A"], correlations: [("electrons", 0.25)]),
    listing("recoil", "21", [1.0], data_sets: ["A"]),
  ]
  input = submission_of(listings, Policy { pinned: ["electrons"] })
  expect_report(input, """
    Average: 21.4 ± 2.7
    Agreement: consistent (scale factor 0.46, χ² 0.21 for 1 degree of freedom)

    Included (2)
      electrons
      muons

    Excluded (1)
      recoil: shares 'A' with electrons, which is pinned (no correlation supplied)

    Removing one would change the band (2)
      electrons: ungraded without it; lets in recoil; pushes out muons
      muons: ungraded without it
    """)
}

test "the preferences choose between two pinned results, and the loser displaces nothing"
    with scenarios {
  listings = [
    listing("a", "10", [2.0], data_sets: ["X"]),
    listing("b", "11", [3.0], data_sets: ["X", "Y"]),
    listing("c", "12", [1.0], data_sets: ["Y"]),
  ]
  input = submission_of(listings, Policy { pinned: ["b", "a"] })
  expect_report(input, """
    Average: 11.60 ± 0.89
    Agreement: consistent (scale factor 0.89, χ² 0.80 for 1 degree of freedom)

    Included (2)
      a
      c

    Excluded (1)
      b: shares 'X' with a, which is more precise (no correlation supplied)

    Removing one would change the band (2)
      a: ungraded without it; lets in b; pushes out c
      c: ungraded without it
    """)
}

test "an overlap names the most preferred pinned result, before any other" with scenarios {
  listings = [
    listing("best", "50", [1.0], data_sets: ["B"]),
    listing("global", "50.5", [2.0], data_sets: ["B", "A", "C"]),
    listing("first", "62", [4.0], data_sets: ["A"]),
    listing("second", "51", [3.0], data_sets: ["C"]),
    listing("refit", "50", [2.5], data_sets: ["A"]),
  ]
  input = submission_of(listings, Policy { pinned: ["first", "second"] })
  expect_report(input, """
    Average: 50.73 ± 0.92
    Scaled: 50.7 ± 1.9
    Agreement: discrepant (scale factor 2.06, χ² 8.48 for 2 degrees of freedom)

    Included (3)
      best
      first
      second

    Excluded (2)
      global: shares 'C' with second, which is pinned (no correlation supplied)
      refit: shares 'A' with first, which is pinned (no correlation supplied)

    Removing one would change the band (1)
      first: consistent without it (scale factor 0.23); lets in refit
    """)
}

test "in JSON, an overlap says that a pin decided it" with scenarios {
  listings = [
    listing("a", "1", [2.0], data_sets: ["A"]),
    listing("b", "2", [1.0], data_sets: ["A"]),
  ]
  input = submission_of(listings, Policy { pinned: ["a"] })
  expect_report(
    input,
    """
      \{
        "unit": "",
        "entries": [
          \{
            "id": "a",
            "verdict": "included"
          },
          \{
            "id": "b",
            "verdict": \{
              "excluded": \{
                "overlaps": \{
                  "winner": "a",
                  "data_set": "A",
                  "decided_by": "pinned"
                }
              }
            }
          }
        ],
        "average": \{
          "value": 1,
          "uncertainty": 2,
          "scaled_uncertainty": 2,
          "chi_squared": 0,
          "degrees_of_freedom": 0,
          "band": "ungraded",
          "pivotal": []
        }
      }
      """,
    options: "--json",
  )
}

test "pinned isn't a preference" with scenarios {
  input = submission_of([], Policy { preferences: ["pinned"] })
  expect_refusal(input, "must be smallest_uncertainty, newest, best_status or most_data_sets")
}

test "the first unknown pin is named" with scenarios {
  input =
    submission_of(runs_and_their_combination(), Policy { pinned: ["run 1", "run 3", "Run 2"] })
  expect_refusal(input, "the policy pins 'run 3', which wasn't submitted")
}
