// The sources of uncertainty that results share, and the correlations that those bring. Sizes are
// kept as fractions of a result's total uncertainty, so that products of them fit in any unit.
import ./estimates { Estimate }
import ./papers { Name, Paper }

pub data Source { name: Name, carriers: List<Carrier> }  // The carriers are in order of position.

// The result `at` this position moves by this signed fraction of its total uncertainty.
pub data Carrier { at: Size, fraction: F64 }

pub spec fn carries(paper: Paper, name: Name) -> Bool {
  paper.shared_uncertainties.get(name) is some(size) and size != 0.0
}

pub spec fn share_a_source(a: Paper, b: Paper) -> Bool {
  any name, _ in a.shared_uncertainties { carries(a, name) and carries(b, name) }
}

// Each of the source's carriers does carry it, and is listed once.
pub spec fn is_carried_in(name: Name, carriers: [Carrier], results: [Estimate]) -> Bool {
  carriers.size > 0 and every place, carrier in carriers {
    carrier.at < results.size
      and carries(results[carrier.at].paper, name)
      and every earlier in 0..place { carriers[earlier].at < carrier.at }
  }
}

// The sources that these results carry. They're sorted by name, so that even the round-off of a sum
// over them is the same however they were written.
pub fn sources_of(results: [Estimate]) -> List<Source> {
  claim every source in result { is_carried_in(source.name, source.carriers, results) }

  var carriers = Map<Name, List<Carrier>>()
  for at, each in results {
    invariant every known, listed in carriers {
      is_carried_in(known, listed, results) and every carrier in listed { carrier.at < at }
    }

    for name, size in each.paper.shared_uncertainties {
      invariant every known, listed in carriers {
        is_carried_in(known, listed, results) and every carrier in listed {
          carrier.at < at or (carrier.at == at and not _rest.has(known))
        }
      }

      if size != 0.0 {
        carriers.get_or_insert(name, []).push(Carrier { at, fraction: size / each.uncertainty })
      }
    }
  }

  var sources = carriers.map((name, its_carriers) => Source { name, carriers: its_carriers })
  sources.sort_by(source => source.name[..])
  sources
}

// A result's own uncertainty, as a fraction of its total.
pub fn own_fraction(estimate: Estimate) -> F64 {
  own = estimate.paper.own_uncertainty()

  // If both overflowed, dividing would get that reported as an impossible correlation.
  if own == estimate.uncertainty { 1.0 } else { own / estimate.uncertainty }
}

// What it takes to turn a coefficient between own uncertainties into one between totals.
pub type Sharing {
  own_fractions: List<F64>,

  // For each result, the correlation that sources give it with each earlier one. A row stops at the
  // last one that it shares a source with, so that results which share none stay cheap.
  rows: List<List<F64>>,
}

pub spec fn shares_with_earlier(at: Size, results: [Estimate]) -> Bool {
  at < results.size
    and any earlier in 0..at { share_a_source(results[at].paper, results[earlier].paper) }
}

spec fn only_sharers_have(rows: [List<F64>], results: [Estimate]) -> Bool {
  rows.size == results.size
    and every at, row in rows { row.is_empty() or shares_with_earlier(at, results) }
}

pub fn Sharing.among(results: [Estimate]) -> Sharing {
  claim only_sharers_have(result.rows, results)

  var rows = List<List<F64>>.filled(results.size, [])
  for source in sources_of(results) {
    invariant only_sharers_have(rows, results)

    for place, later in source.carriers {
      invariant only_sharers_have(rows, results)

      prove if place > 0 {
        share_a_source(results[later.at].paper, results[source.carriers[0].at].paper)
      }

      edit row = rows[later.at]
      for earlier in source.carriers[..place] {
        invariant row.is_empty() or shares_with_earlier(later.at, results)

        row.grow_to(earlier.at + 1, 0.0)
        row[earlier.at] += later.fraction * earlier.fraction
      }
    }
  }

  Sharing { own_fractions: results.map(own_fraction), rows }
}

pub fn Sharing.links_to_earlier(self, at: Size) -> Bool { not @rows[at].is_empty() }

// The correlation of two results' total errors, given that of their own.
pub fn Sharing.combined(self, at: Size, earlier: Size, coefficient: F64) -> F64 {
  from_sources = @rows[at].get(earlier) else 0.0
  if coefficient == 0.0 { return from_sources }
  coefficient * @own_fractions[at] * @own_fractions[earlier] + from_sources
}
