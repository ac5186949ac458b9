// Finds the measurements that decide the band, by retracting each in turn.
import ./agreement { Band }
import ./papers { Paper }
import ./policies { BandLimits, Policy }
import ./retractions { inclusions, inclusions_without }
import ./selection { select }
import ./summaries { Estimate, Measurement, estimates_of, gather_included, papers_of, summarize }
import ./validation { has_distinct_ids }
import ./verdicts { Verdict }

// A measurement, included or not, whose retraction would change the band or leave no average.
pub data Pivotal {
  id: Text,
  band_without: Band?,         // This is none if those then included can't be averaged.
  scale_factor_without: F64?,  // So is this, and also if they're ungraded.
  lets_in: List<Text>,         // the sorted ids of those that become included
  pushes_out: List<Text>,      // the sorted ids of the others that stop being included
}

// `verdicts` and `band` are those of the submission as it stands. The result is sorted by id.
pub fn find_pivotal(
  measurements: [Measurement],
  policy: Policy,
  verdicts: [Verdict],
  band: Band,
) -> List<Pivotal> {
  proved require has_distinct_ids(papers_of(measurements))
  proved require verdicts == select(papers_of(measurements), policy)

  papers = papers_of(measurements)
  estimates = estimates_of(measurements)
  before = inclusions(verdicts)
  var pivotal = List<Pivotal>()
  for at, paper in papers {
    after = inclusions_without(at, papers, policy, verdicts)
    if after == before { continue }
    (band_without, scale_factor_without) =
      band_and_factor(gather_included(estimates, after), policy.band_limits)
    if band_without != band {
      pivotal.push(Pivotal {
        id: paper.id,
        band_without,
        scale_factor_without,
        lets_in: ids_only_in(after, before, papers, except: at),
        pushes_out: ids_only_in(before, after, papers, except: at),
      })
    }
  }

  pivotal.sort_by(named => named.id[..])
  pivotal
}

// They're averaged afresh, so that even the round-off is that of a resubmission.
fn band_and_factor(take included: List<Estimate>, limits: BandLimits) -> (Band?, F64?) {
  summary = summarize(included, limits) catch _ { return (none, none) }
  average = summary else return (:ungraded, none)
  (average.band, average.scale_factor)
}

// The sorted ids of the papers that `these` includes and `those` doesn't.
fn ids_only_in(these: [Bool], those: [Bool], papers: [Paper], except: Size) -> List<Text> {
  var ids = List<Text>()
  for at, paper in papers {
    if these[at] and not those[at] and at != except { ids.push(paper.id) }
  }

  ids.sort()
  ids
}
