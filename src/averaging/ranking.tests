import ./papers { Uncertainty }
import ./fixtures { paper, published_only }

fn preferring(preferences: [Preference]) -> Policy {
  Policy { ..published_only(), accepted_statuses: [:preprint, :published], preferences }
}

fn standing(ranked: Paper, policy: Policy) -> Standing { Ranking.under(policy).standing(ranked) }

// The winner has the later id, so it can only come first on its merits.
table winner_by(preference: Preference) -> Paper {
  :smallest_uncertainty => Paper { ..paper("z"), uncertainties: [0.6, 0.7] }
  :newest               => Paper { ..paper("z"), year: 2021 }
  :best_status          => Paper { ..paper("z"), status: :preprint }
  :most_data_sets       => Paper { ..paper("z"), data_sets: ["x", "y"] }
}

test "each preference favors what it names, and nothing else" {
  merit = each(Preference.all)
  preference = each(Preference.all)
  policy = preferring([preference])
  wins = standing(winner_by(merit), policy) < standing(paper("a"), policy)
  expect wins == (merit == preference)
}

test "a later preference only settles a tie" {
  precise = winner_by(:smallest_uncertainty)
  recent = winner_by(:newest)
  policy = preferring([:best_status, :newest, :smallest_uncertainty])
  expect standing(recent, policy) < standing(precise, policy)
  expect deciding_preference(recent, precise, policy) == :newest
  expect deciding_preference(paper("a"), paper("b"), policy) is none
}

test "equal uncertainties tie, however they were split into parts" {
  (parts, total) = each(([0.08, 0.15], 0.17), ([0.21, 0.28], 0.35), ([0.005, 0.012], 0.013))
  split = Paper { ..paper("a"), uncertainties: [parts[0], parts[1]] }
  whole = Paper { ..paper("b"), uncertainties: [total] }
  expect deciding_preference(split, whole, preferring([:smallest_uncertainty])) is none
}

test "the largest and the smallest uncertainties are ranked in order" {
  largest = F64.max_value()
  rising: List<List<Uncertainty>> = [[5e-324], [1e-300], [1.0], [largest], [largest, largest]]
  policy = preferring([:smallest_uncertainty])
  scores = rising.map(parts => standing(Paper { ..paper("a"), uncertainties: parts }, policy))
  for at in 1..scores.size { expect scores[at - 1] < scores[at] }
}

test "naming a data set twice doesn't count for more" {
  repeated = Paper { ..paper("a"), data_sets: ["x", "x"] }
  expect deciding_preference(repeated, paper("b"), preferring([:most_data_sets])) is none
}
