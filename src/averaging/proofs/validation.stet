// What validation's maps hold as it goes.
part of validation

spec fn are_positions_in(positions: Map<Text, Size>, papers: [Paper]) -> Bool {
  (every at, paper in papers { positions.get(paper.id) == at })
    and every id, at in positions { at < papers.size and papers[at].id == id }
}

spec fn are_spellings_in(spellings: Map<Text, Text>, papers: [Paper]) -> Bool {
  every key, name in spellings { key == spelling_key(name) and is_data_set(name, papers) }
}

spec fn are_recorded(names: [Name], spellings: Map<Text, Text>) -> Bool {
  every name in names {
    spellings.get(spelling_key(name)) is some(first) and first == name
  }
}
