import ./papers { Status }
import ./fixtures { paper, published_only }

test "only the policy's statuses pass" {
  status = each(Status.all)
  reason = screen(Paper { ..paper("a"), status }, published_only())
  expect reason == if status is :published { none } else { :status_not_accepted(status) }
}

test "every assumption has to be one that the policy accepts" {
  policy = Policy { ..published_only(), accepted_assumptions: ["CPT"] }
  expect screen(Paper { ..paper("a"), assumptions: ["CPT"] }, policy) is none
  expect screen(Paper { ..paper("a"), assumptions: ["CPT", "no mixing"] }, policy)
    == :assumption_not_accepted("no mixing")
}

test "a paper needs an uncertainty above zero, and a data set" {
  policy = published_only()
  expect screen(Paper { ..paper("a"), uncertainties: [] }, policy) == :no_uncertainty
  expect screen(Paper { ..paper("a"), uncertainties: [0.0] }, policy) == :no_uncertainty
  expect screen(Paper { ..paper("a"), uncertainties: [0.0, 0.1] }, policy) is none
  expect screen(Paper { ..paper("a"), data_sets: [] }, policy) == :no_data_set
}

test "a source that's carried counts as an uncertainty, whatever its sign" {
  var bare = Paper { ..paper("a"), uncertainties: [] }
  bare.shared_uncertainties["beam"] = each(0.0, -0.0)
  expect screen(bare, published_only()) == :no_uncertainty
  bare.shared_uncertainties["model"] = each(1.0, -5e-324)
  expect screen(bare, published_only()) is none
}
