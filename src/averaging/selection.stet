// Chooses the papers that enter the average: the screen comes first, then replacements, and then
// overlaps.
import ./papers { Name, Paper }
import ./policies { Policy }
import ./ranking { Ranking, is_ranked, outranks, wins_by }
import ./replacements { Replacements, replaces }
import ./screening { fails_screen_for, is_acceptable, screen }
import ./verdicts { Overlap, Verdict }

// Averaging these two would count the same collisions twice.
pub spec fn double_counts(a: Paper, b: Paper) -> Bool {
  (any name in a.data_sets { b.data_sets.has(name) })
    and not a.correlations.has(b.id)
    and not b.correlations.has(a.id)
}

// `winner` is the paper that `overlap` names, and it rightly displaces `paper`.
pub spec fn displaces(winner: Paper, paper: Paper, policy: Policy, overlap: Overlap) -> Bool {
  winner.id == overlap.winner
    and winner.data_sets.has(overlap.data_set)
    and paper.data_sets.has(overlap.data_set)
    and double_counts(paper, winner)
    and wins_by(winner, paper, policy, overlap.decided_by)
}

// If `paper` conflicts with `rival` too, then `winner` is the one to name.
pub spec fn comes_first(winner: Paper, rival: Paper, paper: Paper, policy: Policy) -> Bool {
  not double_counts(paper, rival) or outranks(winner, rival, policy)
}

// What a paper's verdict says about it, apart from which other papers are included.
pub spec fn fits_screen(paper: Paper, policy: Policy, verdict: Verdict) -> Bool {
  match verdict {
    :included | :excluded(:superseded(_)) | :excluded(:overlaps(_)) => is_acceptable(paper, policy)
    :excluded(reason) => fails_screen_for(paper, policy, reason)
  }
}

// A paper that passes the screen is superseded exactly when an acceptable one replaces it.
pub spec fn fits_replacements(
  paper: Paper,
  papers: [Paper],
  policy: Policy,
  verdict: Verdict,
) -> Bool {
  match verdict {
    :included | :excluded(:overlaps(_)) => every later in papers {
      if is_acceptable(later, policy) { not replaces(later.id, paper.id, papers) }
    }
    :excluded(:superseded(id)) => replaces(id, paper.id, papers)
      and any later in papers { later.id == id and is_acceptable(later, policy) }
    else => true
  }
}

// Returns a verdict for each paper, in the same order.
pub fn select(papers: [Paper], policy: Policy) -> List<Verdict> {
  claim result.size == papers.size
  claim every at, paper in papers { fits_screen(paper, policy, result[at]) }
  claim every at, paper in papers { fits_replacements(paper, papers, policy, result[at]) }
  claim every i, a in papers {
    every j, b in papers {
      if i != j and result[i] is :included and result[j] is :included { not double_counts(a, b) }
    }
  }

  claim every i, paper in papers {
    if result[i] is :excluded(:overlaps(overlap)) {
      any j, winner in papers {
        result[j] is :included
          and displaces(winner, paper, policy, overlap)
          and every k, rival in papers {
            if k != j and result[k] is :included { comes_first(winner, rival, paper, policy) }
          }
      }
    }
  }

  // Proofs about the verdicts may go through the papers in this order.
  claim Ranking.under(policy) returns _ and Ranking.under(policy).best_first(papers) returns _

  var verdicts = judge_eligibility(papers, policy)
  resolve_overlaps(papers, policy, edit verdicts)
  verdicts
}

// Excludes the papers that fail the screen, and those that are superseded.
fn judge_eligibility(papers: [Paper], policy: Policy) -> List<Verdict> {
  claim result.size == papers.size
  claim every at, paper in papers { fits_screen(paper, policy, result[at]) }
  claim every at, paper in papers { fits_replacements(paper, papers, policy, result[at]) }
  claim every verdict in result { verdict is not :excluded(:overlaps(_)) }

  replacements = Replacements.among(papers)
  acceptable = acceptable_ids(papers, policy)
  var verdicts = List<Verdict>()
  for done, paper in papers {
    invariant verdicts.size == done
    invariant every at, verdict in verdicts {
      fits_replacements(papers[at], papers, policy, verdict)
    }

    verdict: Verdict = if screen(paper, policy) is some(reason) {
      :excluded(reason)
    } else if replacements.successor(paper.id, acceptable) is some(id) {
      :excluded(:superseded(id))
    } else {
      :included
    }

    prove fits_replacements(paper, papers, policy, verdict)
    verdicts.push(verdict)
  }

  verdicts
}

fn acceptable_ids(papers: [Paper], policy: Policy) -> Set<Text> {
  claim every paper in papers {
    if is_acceptable(paper, policy) { result.has(paper.id) }
  }

  claim every id in result {
    any paper in papers { paper.id == id and is_acceptable(paper, policy) }
  }

  var ids = Set<Text>()
  for paper in papers {
    if screen(paper, policy) is none { ids.add(paper.id) }
  }

  ids
}

// Goes through the papers that are still in, best first, and excludes each that would count the
// same data again. So only a paper that ends up included can displace another.
fn resolve_overlaps(papers: [Paper], policy: Policy, edit verdicts: List<Verdict>) {
  require verdicts.size == papers.size
  proved require every verdict in verdicts { verdict is not :excluded(:overlaps(_)) }
  claim verdicts.size == papers.size
  claim every at, was in old verdicts {
    verdicts[at] == was or (was is :included and verdicts[at] is :excluded(:overlaps(_)))
  }

  claim every i, a in papers {
    every j, b in papers {
      if i != j and verdicts[i] is :included and verdicts[j] is :included {
        not double_counts(a, b)
      }
    }
  }

  claim every i, paper in papers {
    if verdicts[i] is :excluded(:overlaps(overlap)) {
      any j, winner in papers {
        verdicts[j] is :included
          and displaces(winner, paper, policy, overlap)
          and every k, rival in papers {
            if k != j and verdicts[k] is :included { comes_first(winner, rival, paper, policy) }
          }
      }
    }
  }

  ranking = Ranking.under(policy)
  order = ranking.best_first(papers)
  names_used = papers.map(paper => Set.of(paper.data_sets))
  var kept = List<Size>()
  for place, at in order {
    invariant verdicts.size == papers.size
    invariant every i, was in old verdicts {
      verdicts[i] == was or (was is :included and verdicts[i] is :excluded(:overlaps(_)))
    }

    invariant every i in kept { order[..place].has(i) and verdicts[i] is :included }
    invariant every i in order[..place] {
      if verdicts[i] is :included { kept.has(i) }
    }

    invariant is_ranked(papers, kept, policy)
    invariant every i in kept {
      every j in kept {
        if i != j { not double_counts(papers[i], papers[j]) }
      }
    }

    invariant every i, paper in papers {
      if verdicts[i] is :excluded(:overlaps(overlap)) {
        any j in kept {
          displaces(papers[j], paper, policy, overlap) and every k in kept {
            if k != j { comes_first(papers[j], papers[k], paper, policy) }
          }
        }
      }
    }

    if verdicts[at] is not :included { continue }
    match find_overlap(papers, names_used, kept, papers[at], ranking) {
      some(overlap) => verdicts[at] = :excluded(:overlaps(overlap))
      none => kept.push(at)
    }
  }
}

// Finds the first of the `kept` papers that shares data with `paper`, with no correlation supplied.
// `names_used` has each paper's data sets as a Set, since one may list thousands of runs.
fn find_overlap(
  papers: [Paper],
  names_used: [Set<Name>],
  kept: [Size],
  paper: Paper,
  ranking: Ranking,
) -> Overlap? {
  spec policy = ranking.policy

  proved require names_used.size == papers.size
  proved require every at, names in names_used {
    every name: Name { names.has(name) == papers[at].data_sets.has(name) }
  }

  proved require every at in kept { at < papers.size and outranks(papers[at], paper, policy) }
  proved require is_ranked(papers, kept, policy)

  claim match result {
    some(overlap) => any j in kept {
      displaces(papers[j], paper, policy, overlap) and every k in kept {
        if k != j { comes_first(papers[j], papers[k], paper, policy) }
      }
    }
    none => every at in kept { not double_counts(paper, papers[at]) }
  }

  for at in kept {
    winner = papers[at]
    data_set = paper.data_sets.first_where(name => names_used[at].has(name)) else continue
    if paper.correlation_with(winner) is none {
      decided_by = ranking.decider(winner, paper)
      return Overlap { winner: winner.id, data_set, decided_by }
    }
  }

  none
}
