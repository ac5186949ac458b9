import ./fixtures { paper }

fn replacing(id: Str, earlier: Str) -> Paper { Paper { ..paper(id), replaces: [earlier] } }

fn successor_of(id: Str, papers: [Paper], acceptable: [Text]) -> Text? {
  Replacements.among(papers).successor(id, Set.of(acceptable))
}

test "the successor is the nearest acceptable paper along the chain" {
  chain = [paper("a"), replacing("b", "a"), replacing("c", "b")]
  expect successor_of("a", chain, ["a", "b", "c"]) == "b"
  expect successor_of("a", chain, ["a", "c"]) == "c"
  expect successor_of("a", chain, ["a"]) is none
  expect successor_of("c", chain, ["a", "b", "c"]) is none
}

test "of two replacements, the first by id is named" {
  papers = [paper("a"), replacing("c", "a"), replacing("b", "a")]
  expect successor_of("a", papers, ["a", "b", "c"]) == "b"
}

test "a circle of replacements is found" {
  expect find_cycle([paper("a"), replacing("b", "a"), replacing("c", "a")]) is none
  expect find_cycle([replacing("a", "a")]) == ["a"]
  cycle = find_cycle([replacing("a", "b"), replacing("b", "a"), replacing("c", "a")])
  expect cycle?.sorted() == ["a", "b"]
}
