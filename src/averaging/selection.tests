import ./papers { Name, Uncertainty }
import ./fixtures { paper, published_only }

fn using(id: Str, uncertainty: Uncertainty, take data_sets: List<Name>) -> Paper {
  Paper { ..paper(id), uncertainties: [uncertainty], data_sets }
}

fn less_precise_than(winner: Str, data_set: Str) -> Verdict {
  :excluded(:overlaps(Overlap { winner, data_set, decided_by: :smallest_uncertainty }))
}

test "the preferred of two overlapping papers is kept" {
  expect select([using("a", 2.0, ["x"]), using("b", 1.0, ["y", "x"])], published_only())
    == [less_precise_than("b", "x"), :included]
}

test "a tie goes to the first id, and says so" {
  expect select([using("b", 1.0, ["x"]), using("a", 1.0, ["x"])], published_only())
    == [:excluded(:overlaps(Overlap { winner: "a", data_set: "x", decided_by: none })), :included]
}

test "a displaced paper displaces nothing" {
  papers = [using("a", 1.0, ["x"]), using("b", 2.0, ["x", "y"]), using("c", 3.0, ["y"])]
  expect select(papers, published_only()) == [:included, less_precise_than("a", "x"), :included]
}

test "of two included papers that it conflicts with, an overlap names the more preferred" {
  papers = [using("a", 2.0, ["x"]), using("b", 1.0, ["y"]), using("c", 3.0, ["x", "y"])]
  expect select(papers, published_only()) == [:included, :included, less_precise_than("b", "y")]
}

test "a correlation from either side, even of 0, lets both papers in" {
  var papers = [using("a", 1.0, ["x"]), using("b", 2.0, ["x"])]
  from = each(0, 1)
  papers[from].correlations[papers[1 - from].id] = each(0.0, 0.4)
  expect select(papers, published_only()) == [:included, :included]
}

test "a paper needs a correlation with every included paper that it overlaps" {
  var papers = [using("a", 1.0, ["x"]), using("b", 2.0, ["x"]), using("c", 3.0, ["x"])]
  papers[0].correlations = Map.of_pairs([("b", 0.2), ("c", 0.2)])
  expect select(papers, published_only()) == [:included, :included, less_precise_than("b", "x")]
}

test "a replacement wins, though it's less precise and their correlation is supplied" {
  var papers = [using("a", 1.0, ["x"]), using("b", 2.0, ["x"])]
  papers[1].replaces = ["a"]
  papers[1].correlations["a"] = 0.5
  expect select(papers, published_only()) == [:excluded(:superseded("b")), :included]
}

test "a paper that fails the screen neither supersedes nor displaces" {
  preprint = Paper { ..using("b", 1.0, ["x"]), status: :preprint, replaces: ["a"] }
  expect select([using("a", 2.0, ["x"]), preprint], published_only())
    == [:included, :excluded(:status_not_accepted(:preprint))]
}

test "a paper stays superseded when its replacement loses an overlap" {
  update = Paper { ..using("b", 2.0, ["x", "y"]), replaces: ["a"] }
  expect select([using("a", 3.0, ["x"]), update, using("c", 1.0, ["y"])], published_only())
    == [:excluded(:superseded("b")), less_precise_than("c", "y"), :included]
}

test "a common source doesn't let both papers in, and the smaller total wins" {
  var papers = [using("a", 1.0, ["x"]), using("b", 3.0, ["x"])]
  papers[0].shared_uncertainties["beam"] = each(4.0, -4.0)
  papers[1].shared_uncertainties["beam"] = 1.0
  expect select(papers, published_only()) == [less_precise_than("b", "x"), :included]
}

fn pinning(take pinned: List<Text>) -> Policy { Policy { ..published_only(), pinned } }

fn gives_way_to(winner: Str, data_set: Str) -> Verdict {
  :excluded(:overlaps(Overlap { winner, data_set, decided_by: :pinned }))
}

test "a pin decides an overlap, whichever paper is preferred" {
  papers = [using("a", 2.0, ["x"]), using("b", each(1.0, 2.0, 3.0), ["x"])]
  expect select(papers, pinning(["b"])) == [gives_way_to("b", "x"), :included]
}

test "two pinned papers don't count their data twice, and the preferences choose" {
  papers = [using("a", 2.0, ["x"]), using("b", 1.0, ["x"])]
  expect select(papers, pinning(["a", "b"])) == [less_precise_than("b", "x"), :included]
}

test "a pinned paper that loses to another displaces nothing" {
  papers = [using("a", 2.0, ["x"]), using("b", 3.0, ["x", "y"]), using("c", 1.0, ["y"])]
  expect select(papers, pinning(["a", "b"])) == [:included, less_precise_than("a", "x"), :included]
}
