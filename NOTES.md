# Notes

## Open questions
- Does rule 16 have to hold where the fit's own round-off passes a millionth? README.md lists those
  cases, such as a scale factor above a billion. For now it doesn't, since that would take a slower
  fit with more digits than a float's.

## Rules that must always hold
1. No two included results share a data set, unless their correlation is supplied. A common source
   doesn't count as one, and pins make no exception.
2. A result is never excluded merely for disagreeing with the others.
3. Every submitted measurement appears exactly once, as included or as excluded with a true reason.
4. Nothing is included that the policy refuses, or that an acceptable result replaces, even if it's
   pinned.
5. The average and its band come from the included results alone, with their correlations.
6. A result is named exactly when resubmitting with it retracted gives another band, or numbers that
   can't be averaged. A submission with nothing included counts as `ungraded`.
7. The order in which measurements are submitted, or their sources written, changes no verdict and
   no number. Nor does the order of the pins, or a repeated one.
8. The scale factor is never below that of all the included results, nor that of the precise ones.
9. An excluded result's value may change who is named, but never a verdict, the average or its band.
10. To within round-off, the weights add up to 1 and give the average, and the parts of the breakdown
    add in quadrature to its unscaled uncertainty.
11. A source that every included result carries at the same size is never averaged away: the
    average's uncertainty isn't below it, to within round-off.
12. A pinned result never loses an overlap to an unpinned one.
13. A submission with no pins, or an empty list of them, gets the report that the preferences alone
    give.
14. Names that differ only by the look-alike marks in README.md never pass as separate data or
    sources.
15. A report has the caution exactly when its breakdown would show a weight below -1.000.
16. For values of up to 15 significant digits, the unit doesn't decide which way a halfway scale
    factor rounds.

## Other rules
- A measurement gets one reason, the first that applies: its status, an assumption, no uncertainty,
  no data set, a replacement, an overlap.
- A superseded result's reason names its nearest acceptable replacement, which may itself be
  superseded. An overlap's names the most preferred of the included results that it conflicts with,
  or of the pinned ones among them, if there are any.
- An unpinned result's reason says `is pinned` of a pinned one, even if that would have won anyway.
- When two pinned results conflict, the loser's reason doesn't mention the pins.
- A pin has to match an id exactly, so a blank one is unknown. A slip in the measurements is reported
  before an unknown pin.
- A replacement that passes the screen supersedes, even if it then loses an overlap, which can leave
  the older one's data unused. One that fails the screen doesn't.
- Preferences rank single results. A preferred result can displace two others that would be more
  precise together, unless they're pinned.
- Uncertainties are symmetric, for now. The reviewer makes them so.
- Uncertainties that round to the same 12 significant digits tie. One that ties in that way with the
  cutoff for precise results is precise.
- Data sets are compared by name. "Run 1-2" beside "Run 12" is refused, and so is "K- beam" beside
  "K beam", until one is renamed. But "Run.2" or "Run II" beside "Run 2" counts as other data, and so
  does a look-alike letter from another alphabet. A placeholder such as "-" or "n/a" names a data set.
- A data set doesn't contain another. A paper that uses several periods has to list each of them.
- A source may be named "unshared". Its line differs from the last by its count of results.
- A correlation of 0 counts as supplied. A correlation doesn't save a superseded result.
- A total correlation among the included results refuses the submission, as when a combination is
  submitted beside its inputs, with their exact correlations.
- Correlations are only tested for contradiction among the included results. They count as total
  when the others leave any result less than a billionth of its variance to itself. The one blamed
  is the first, by id, at which that happens among it and those before it, whether to the supplied
  coefficients alone or to the combined correlations.
- A coefficient with a result that has no uncertainty of its own adds nothing to their covariance.
  It still counts as supplied, and can still be contradictory or total.
- A strong correlation can put the average outside the range of the values, as least squares does.
- A scale factor that's halfway between two hundredths, to within a millionth, rounds up. The rounded
  factor is what's graded, so a limit of 0.999 acts as 0.99.
- A value is taken as the shortest decimal that reads as its float, in the library too.
- A discrepant set still gets its average. Whether to quote it is the reviewer's choice.
- Overflow in the precise results' fit, or in the uncertainty that their factor scales, refuses the
  submission, as it does in the fit of them all.
- A result that's too precise for its value is refused even if it's the only one included.
- If fewer than two are included without a result, the band without it is `ungraded`. So both of two
  included results are named, unless others take their place. But if the one that's left has an
  uncertainty that overflows, or is too precise for its value, there's `no average without it`, since
  resubmitting would be refused.
- The text report shows at least two digits of an uncertainty, and the value to the same place. With
  an exponent, a value has no more digits than a float holds, and a null result is `0e-27 ± 1.1e-26`.
- A number that shows as zero has no minus sign, and a count has no commas.
- The tenth that a part of the breakdown is written beside is that of the uncertainty as it's shown
  to two digits. So beside ± 0.99 a part always has three places.
- A weight that's halfway between two thousandths, to nine places, is shown rounded away from zero.
