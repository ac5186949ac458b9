import ./fixtures { paper, published_only }

test "excluded results don't touch the average" {
  measurements = [
    Measurement { paper: paper("old"), value: 500.0 },
    Measurement { paper: Paper { ..paper("new"), replaces: ["old"] }, value: 10.0 },
    Measurement { paper: Paper { ..paper("talk"), status: :conference }, value: -500.0 },
    Measurement { paper: paper("rival"), value: 30.0 },
  ]
  report = review(measurements, published_only())
  expect report.entries == [
    Entry { id: "old", verdict: :excluded(:superseded("new")) },
    Entry { id: "new", verdict: :included },
    Entry { id: "talk", verdict: :excluded(:status_not_accepted(:conference)) },
    Entry { id: "rival", verdict: :included },
  ]
  expect report.average?.value == 20.0
  expect report.average?.band == :discrepant
}

test "an empty submission has an empty report" {
  expect review([], published_only()) == Report { entries: [], average: none }
}

test "a submission that doesn't make sense is refused" {
  twice = Measurement { paper: paper("a"), value: 1.0 }
  expect review([twice, twice], published_only()) fails :duplicate_id("a")
}

test "a slip in the measurements is reported before an unknown pin" {
  twice = Measurement { paper: paper("a"), value: 1.0 }
  policy = Policy { ..published_only(), pinned: ["b"] }
  expect review([twice], policy) fails :unknown_pin("b")
  expect review([twice, twice], policy) fails :duplicate_id("a")
}
