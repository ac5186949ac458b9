// What validation's maps hold as it goes.
part of validation

spec fn are_positions_in(positions: Map<Text, Size>, papers: [Paper]) -> Bool {
  (every at, paper in papers { positions.get(paper.id) == at })
    and every id, at in positions { at < papers.size and papers[at].id == id }
}

spec fn is_among(name: Str, names: [Name]) -> Bool {
  any given in names { given == name }
}

spec fn are_spellings_in(spellings: Map<Text, Text>, names: [Name]) -> Bool {
  every key, name in spellings { key == spelling_key(name) and is_among(name, names) }
}

spec fn are_recorded(names: [Name], spellings: Map<Text, Text>) -> Bool {
  every name in names {
    spellings.get(spelling_key(name)) is some(first) and first == name
  }
}
