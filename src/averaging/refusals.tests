// Puts slips into random submissions, and compares what's refused with the README's list.
import random
import ./averaging { Measurement, Paper, Problem, review }
import ./generators { random_measurements, random_policy }

// Changes one paper, in a way that may or may not make the submission unsound.
fn disturb(edit measurements: List<Measurement>, edit rng: random.Rng) {
  other = rng.choice(measurements) else return
  id = if rng.chance(0.15) { "stranger" } else { other.paper.id }
  edit paper = measurements[rng.below(measurements.size)].paper
  match rng.below(6) {
    0 => paper.id = id
    1 => paper.replaces.push(id)
    2 => paper.correlations[id] = 0.01
    3 => paper.correlations[id] = other.paper.correlations.get(paper.id) else 0.0
    4 => for _ in 0..2 {
      name = "{if rng.chance(0.5) { "run " } else { "RUN_" }}{rng.below(2)}"
      paper.shared_uncertainties[name] = 0.0
    }
    else => paper.data_sets.push("Run-{rng.below(12)}")
  }
}

fn replaces(later: Str, earlier: Str, papers: [Paper]) -> Bool {
  papers.any(paper => paper.id == later and paper.replaces.has(earlier))
}

// Papers that replace no remaining one are struck off, until only circles and their heirs are left.
fn has_circle(papers: [Paper]) -> Bool {
  left = papers.filter(later => papers.any(earlier => later.replaces.has(earlier.id)))
  if left.size == papers.size { papers.size > 0 } else { has_circle(left) }
}

// Every problem that the papers have, apart from circles.
fn slips(papers: [Paper]) -> List<Problem> {
  var found = List<Problem>()
  for paper in papers {
    if papers.count(other => other.id == paper.id) > 1 { found.push(:duplicate_id(paper.id)) }
    if paper.correlations.has(paper.id) { found.push(:correlated_with_itself(paper.id)) }
    for id in paper.replaces.map(id => Text(id)) + paper.correlations.keys() {
      if not papers.any(other => other.id == id) { found.push(:unknown_id(paper.id, id)) }
    }

    for other in papers {
      ours = paper.correlations.get(other.id) else continue
      theirs = other.correlations.get(paper.id) else continue
      if ours != theirs { found.push(:conflicting_correlations(paper.id, other.id)) }
    }
  }

  names = papers.flat_map(paper => paper.data_sets)
  for a in names {
    for b in names {
      if a != b and a[4..] == b[4..] { found.push(:two_spellings(a, b)) }
    }
  }

  sources = papers.flat_map(paper => paper.shared_uncertainties.keys())
  for a in sources {
    for b in sources {
      if a != b and a[4..] == b[4..] { found.push(:two_source_spellings(a, b)) }
    }
  }

  found
}

// Returns the refusal, if there was one.
fn try_disturbed(edit rng: random.Rng) -> Problem? {
  var measurements = random_measurements(edit rng)
  for _ in 0..rng.between(1, 2) { disturb(edit measurements, edit rng) }
  papers = measurements.map(m => m.paper)
  _ = review(measurements, random_policy(edit rng)) catch problem {
    if problem is :replacement_cycle(ids) {
      expect ids.size > 0
      for at, id in ids { expect replaces(id, ids[(at + 1) % ids.size], papers) }
    } else {
      expect slips(papers).has(problem)
    }

    return problem
  }

  expect slips(papers).is_empty() and not has_circle(papers)
  none
}

test "a submission is refused exactly when it's unsound, for a problem that it has" (seed: u32) {
  var rng = random.new(seed)
  _ = try_disturbed(edit rng)
}

test "a thousand fixed submissions reach each kind of slip, and many are still sound" {
  var rng = random.new(1), problems = List<Problem>()
  for _ in 0..1000 {
    if try_disturbed(edit rng) is some(problem) { problems.push(problem) }
  }

  expect problems.size <= 700
  expect problems.any(p => p is :duplicate_id(_))
  expect problems.any(p => p is :unknown_id(_, _))
  expect problems.any(p => p is :correlated_with_itself(_))
  expect problems.any(p => p is :conflicting_correlations(_, _))
  expect problems.any(p => p is :replacement_cycle(ids) and ids.size > 2)
  expect problems.any(p => p is :two_spellings(_, _))
  expect problems.any(p => p is :two_source_spellings(_, _))
}
