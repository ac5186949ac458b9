// Which results are excluded, and the reasons that they get.
import server/scenarios
import ./helpers { BandLimits, Policy, expect_report, listing, submission_of }

test "a result that fails the screen in several ways gets the first reason" with scenarios {
  listings = [
    listing("withdrawn", "10", [1.0], status: "retracted", assumptions: ["no mixing"]),
    listing("model", "11", [0.0], assumptions: ["CPT", "no mixing"]),
    listing("exact", "12", [0.0], data_sets: []),
    listing("unsourced", "13", [1.0], data_sets: []),
  ]
  input = submission_of(listings, Policy { accepted_assumptions: ["CPT"] })
  expect_report(input, """
    No average: nothing is included.

    Included (0)

    Excluded (4)
      withdrawn: the policy doesn't accept the status 'retracted'
      model: the policy doesn't accept the assumption 'no mixing'
      exact: it gives no uncertainty
      unsourced: it names no data set
    """)
}

test "a result is superseded through a preprint that fails the screen" with scenarios {
  listings = [
    listing("letter", "30", [3.0], data_sets: ["A"]),
    listing("draft", "12", [3.0], data_sets: ["A"], status: "preprint", replaces: ["letter"]),
    listing("article", "10", [3.0], data_sets: ["A"], replaces: ["draft"]),
    listing("rival", "17.5", [4.0]),
  ]
  band_limits = BandLimits { consistent: 1.5, strained: 2.5 }
  input = submission_of(listings, Policy { band_limits })
  expect_report(input, """
    Average: 12.7 ± 2.4
    Scaled: 12.7 ± 3.6
    Agreement: consistent (scale factor 1.50, χ² 2.25 for 1 degree of freedom)

    Included (2)
      article
      rival

    Excluded (2)
      letter: superseded by article
      draft: the policy doesn't accept the status 'preprint'

    Removing one would change the band (2)
      article: strained without it (scale factor 2.50); lets in letter
      rival: ungraded without it
    """)
}

test "an overlap's reason says which preference decided it, or that the ids did" with scenarios {
  listings = [
    listing("a old", "10", [1.0], data_sets: ["A"], year: 2010),
    listing("a new", "11", [2.0], data_sets: ["A"]),
    listing("b preprint", "12", [1.0], data_sets: ["B"], status: "preprint"),
    listing("b journal", "10", [2.0], data_sets: ["B"]),
    listing("c part", "9", [1.0], data_sets: ["C1"]),
    listing("c whole", "12", [2.0], data_sets: ["C1", "C2"]),
    listing("d2", "10", [1.0], data_sets: ["D"]),
    listing("d1", "11", [2.0], data_sets: ["D"]),
  ]
  policy = Policy {
    accepted_statuses: ["published", "preprint"],
    preferences: ["newest", "best_status", "most_data_sets"],
  }

  input = submission_of(listings, policy, unit: "MeV")
  expect_report(input, """
    Average: 11.0 ± 1.0 MeV
    Agreement: consistent (scale factor 0.41, χ² 0.50 for 3 degrees of freedom)

    Included (4)
      a new
      b journal
      c whole
      d1

    Excluded (4)
      a old: shares 'A' with a new, which is newer (no correlation supplied)
      b preprint: shares 'B' with b journal, which has a better status (no correlation supplied)
      c part: shares 'C1' with c whole, which uses more data sets (no correlation supplied)
      d2: shares 'D' with d1, which ties on the preferences and has the first id (no correlation supplied)

    Removing one would change the band (0)
    """)
}

test "the screen and an overlap go by total uncertainties" with scenarios {
  input = submission_of([
    listing("a", "15", [1.0], data_sets: ["run 1"], sources: [("beam", 4.0)]),
    listing("b", "11", [3.0], data_sets: ["run 1"], sources: [("beam", 1.0)]),
    listing("c", "10", [], sources: [("beam", 4.0)]),
  ])
  expect_report(input, """
    Average: 10.7 ± 2.8
    Agreement: consistent (scale factor 0.24, χ² 0.06 for 1 degree of freedom)

    Included (2)
      b
      c

    Excluded (1)
      a: shares 'run 1' with b, which is more precise (no correlation supplied)

    Removing one would change the band (2)
      b: discrepant without it (scale factor 5.00); lets in a
      c: ungraded without it
    """)
}

test "primes and stars tell data sets apart" with scenarios {
  input = submission_of([
    listing("a", "10", [3.0], data_sets: ["ψ scan", "D run"]),
    listing("b", "10", [4.0], data_sets: ["ψ' scan", "ψ'' scan", "D* run"]),
  ])
  expect_report(input, """
    Average: 10.0 ± 2.4
    Agreement: consistent (scale factor 0.00, χ² 0.00 for 1 degree of freedom)

    Included (2)
      a
      b

    Excluded (0)

    Removing one would change the band (2)
      a: ungraded without it
      b: ungraded without it
    """)
}
