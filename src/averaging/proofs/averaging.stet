// The two reviews that `named_as_resubmitting_shows` compares both average the same `rest`.
part of averaging

proof fn resubmission_averages_rest(a: [Measurement], b: [Measurement], at: Size, policy: Policy) {
  spec after = inclusions(select(papers_of(b), policy))
  spec rest = marked(estimates_of(a), after)

  require is_retraction(papers_of(b), papers_of(a), at)
  require every i in 0..a.size { identical(a[i].value, b[i].value) }
  require select(papers_of(b), policy) returns _
  require estimates_of(a) returns _, estimates_of(b) returns _

  claim identical(rest, marked(estimates_of(b), after))
  claim if review(b, policy) returns second {
    listed_as_included(second.entries) == after
      and is_outcome(
        band_of(second.average),
        second.average?.scale_factor,
        rest,
        policy.band_limits,
      )
  }

  prove not after[at]
  same_are_marked(estimates_of(a), estimates_of(b), after)
  prove identical(rest, marked(estimates_of(b), after))
  if review(b, policy) returns second { prove listed_as_included(second.entries) == after }
}

proof fn report_describes_rest(a: [Measurement], at: Size, policy: Policy) {
  spec submitted = papers_of(a)
  spec estimates = estimates_of(a)
  spec rest = marked(estimates, inclusions(select(retract(at, submitted), policy)))

  require at < a.size, select(retract(at, submitted), policy) returns _

  claim if review(a, policy) returns first and first.average is some(average) {
    every named in average.pivotal {
      if named.id == a[at].paper.id {
        is_without(named, at, submitted, estimates, policy, listed_as_included(first.entries))
          and is_outcome(named.band_without, named.scale_factor_without, rest, policy.band_limits)
      }
    }
  }

  claim if review(a, policy) returns first and first.average is some(average) {
    keeps_band(average.band, at, submitted, estimates, policy)
      or any named in average.pivotal { named.id == a[at].paper.id }
  }
}
