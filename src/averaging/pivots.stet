// Finds the measurements that decide the band, by retracting each in turn.
import ./agreement { Band }
import ./averages { Average, Pivotal }
import ./estimates { Estimate, gather_included, marked }
import ./papers { Paper }
import ./policies { BandLimits, Policy }
import ./retractions { inclusions, inclusions_without, retract }
import ./selection { select }
import ./summaries { summarize }
import ./validation { has_distinct_ids }
import ./verdicts { Verdict }

// A submission with nothing included counts as ungraded.
pub spec fn band_of(summary: Average?) -> Band { summary?.band else :ungraded }

// `ids` are those of the papers that `these` includes and `those` doesn't, apart from one.
pub spec fn are_only_in(
  ids: [Text],
  these: [Bool],
  those: [Bool],
  papers: [Paper],
  except: Size,
) -> Bool {
  opaque
  these.size == papers.size
    and those.size == papers.size
    and (every id in ids {
      any at, paper in papers {
        paper.id == id and at != except and these[at] and not those[at]
      }
    })
    and every at, paper in papers {
      if at != except and these[at] and not those[at] { ids.has(paper.id) }
    }
}

// These are the band and the factor of `included`, or both are none if it can't be averaged.
pub spec fn is_outcome(band: Band?, scale: F64?, included: [Estimate], limits: BandLimits) -> Bool {
  match band {
    some(given) => summarize(included, limits) returns summary
      and given == band_of(summary)
      and identical(scale, summary?.scale_factor)
    none => summarize(included, limits) fails and scale is none
  }
}

// `named` says what happens when the paper `at` this position is retracted.
pub spec fn is_without(
  named: Pivotal,
  at: Size,
  papers: [Paper],
  estimates: [Estimate],
  policy: Policy,
  before: [Bool],
) -> Bool {
  opaque
  at < papers.size
    and named.id == papers[at].id
    and if select(retract(at, papers), policy) returns again {
      is_outcome(
        named.band_without,
        named.scale_factor_without,
        marked(estimates, inclusions(again)),
        policy.band_limits,
      )
        and are_only_in(named.lets_in, inclusions(again), before, papers, at)
        and are_only_in(named.pushes_out, before, inclusions(again), papers, at)
    }
}

pub spec fn keeps_band(
  band: Band,
  at: Size,
  papers: [Paper],
  estimates: [Estimate],
  policy: Policy,
) -> Bool {
  opaque
  at < papers.size
    and if select(retract(at, papers), policy) returns again {
      summarize(marked(estimates, inclusions(again)), policy.band_limits) returns summary
        and band_of(summary) == band
    }
}

// Of the first `count` papers, one is named exactly when there's another band without it, or none.
pub spec fn names_pivotal(
  pivotal: [Pivotal],
  count: Size,
  papers: [Paper],
  estimates: [Estimate],
  policy: Policy,
  before: [Bool],
  band: Band,
) -> Bool {
  (every named in pivotal {
    named.band_without != band
      and any at in 0..count { is_without(named, at, papers, estimates, policy, before) }
  })
    and every at in 0..count {
      keeps_band(band, at, papers, estimates, policy)
        or any named in pivotal { is_without(named, at, papers, estimates, policy, before) }
    }
}

// `verdicts` and `band` are those of the submission as it stands. The result is sorted by id.
pub fn find_pivotal(
  papers: [Paper],
  estimates: [Estimate],
  policy: Policy,
  verdicts: [Verdict],
  band: Band,
) -> List<Pivotal> {
  proved require estimates.size == papers.size
  proved require has_distinct_ids(papers), verdicts == select(papers, policy)
  proved require summarize(
    marked(estimates, inclusions(verdicts)),
    policy.band_limits,
  ) returns summary and band_of(summary) == band
  claim names_pivotal(result, papers.size, papers, estimates, policy, inclusions(verdicts), band)

  before = inclusions(verdicts)
  var pivotal = List<Pivotal>()
  for at, paper in papers {
    invariant names_pivotal(pivotal, at, papers, estimates, policy, before, band)

    after = inclusions_without(at, papers, policy, verdicts)
    prove if after == before { keeps_band(band, at, papers, estimates, policy) }
    if after == before { continue }
    (band_without, scale_factor_without) =
      band_and_factor(gather_included(estimates, after), policy.band_limits)
    prove if band_without == band { keeps_band(band, at, papers, estimates, policy) }
    if band_without == band { continue }
    named = Pivotal {
      id: paper.id,
      band_without,
      scale_factor_without,
      lets_in: ids_only_in(after, before, papers, except: at),
      pushes_out: ids_only_in(before, after, papers, except: at),
    }

    prove is_without(named, at, papers, estimates, policy, before)
    pivotal.push(named)
  }

  pivotal.sort_by(named => named.id[..])
  pivotal
}

// They're averaged afresh, so that even the round-off is that of a resubmission.
fn band_and_factor(take included: List<Estimate>, limits: BandLimits) -> (Band?, F64?) {
  claim is_outcome(result.0, result.1, old included, limits)

  summary = summarize(included, limits) catch _ { return (none, none) }
  average = summary else return (:ungraded, none)
  (average.band, average.scale_factor)
}

// The sorted ids of the papers that `these` includes and `those` doesn't.
fn ids_only_in(these: [Bool], those: [Bool], papers: [Paper], except: Size) -> List<Text> {
  require these.size == papers.size, those.size == papers.size
  claim are_only_in(result, these, those, papers, except)

  var ids = List<Text>()
  for at, paper in papers {
    if these[at] and not those[at] and at != except { ids.push(paper.id) }
  }

  ids.sort()
  ids
}
