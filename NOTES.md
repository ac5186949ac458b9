# Notes
README.md explains the terms that these rules use, under "How it decides".

## Rules that must always hold
### What's included
1. Every submitted measurement appears exactly once, as included or as excluded with a true reason.
2. Nothing is included that the policy refuses, or that an acceptable result replaces, even if it's
   pinned.
3. No two included results share a data set, unless their correlation is supplied. A common source
   doesn't count as one, and pins make no exception.
4. A pinned result never loses an overlap to an unpinned one.
5. No value decides a verdict, so a result is never excluded merely for disagreeing. The average and
   its band come from the included results alone, with their correlations, so an excluded result's
   value can only change who is named.

### Agreement
6. The scale factor is never below that of all the included results, nor that of the precise ones.
7. A result is named exactly when resubmitting with it retracted gives another band, or numbers that
   can't be averaged. A submission with nothing included counts as `ungraded`.

### Weights and sources
8. To within round-off, the weights add up to 1 and give the average, and the parts of the breakdown
   add in quadrature to its unscaled uncertainty. So a source that every included result carries at
   the same size is never averaged away: the average's uncertainty isn't below it.
9. A report has the caution exactly when its breakdown would show a weight below -1.000.

### How a submission is written
10. The order of the measurements, their sources or the pins changes no verdict and no number. Nor
    does a repeated pin.
11. Names that differ only by the look-alike marks in README.md never pass as separate data or
    sources.
12. For values of up to 15 significant digits, the unit doesn't decide which way a halfway scale
    factor rounds, except where the fit's own round-off passes a millionth. README.md lists those
    cases.

## Other rules
### Reasons
- A measurement gets one reason, the first that applies: its status, an assumption, no uncertainty,
  no data set, a replacement, an overlap.
- A superseded result's reason names its nearest acceptable replacement, which may itself be
  superseded.
- When two pinned results conflict, the loser's reason doesn't mention the pins.

### Ids and names
- A pin has to match an id exactly, so a blank one is unknown. A slip in the measurements is reported
  before an unknown pin.
- A placeholder such as "-" or "n/a" names a data set.
- A source may be named "unshared". Its line in the breakdown differs from the last by its count of
  results.

### Uncertainties
- Uncertainties are symmetric. The reviewer makes them so.
- Uncertainties that round to the same 12 significant digits tie. One that ties in that way with the
  cutoff for precise results is precise.

### Correlations
- A correlation of 0 counts as supplied. A correlation doesn't save a superseded result.
- Correlations are only tested among the included results. They count as total when the others leave
  any result less than a billionth of its variance to itself, as when a combination is submitted
  beside its inputs, with their exact correlations.
- The result that's blamed for contradictory or total correlations is the first, by id, at which that
  happens among it and those before it, whether to the supplied coefficients alone or to the combined
  correlations.
- A coefficient with a result that has no uncertainty of its own can still be contradictory or total.
- A strong correlation can put the average outside the range of the values, as least squares does.

### The band, and who is named
- A scale factor that's halfway between two hundredths, to within a millionth, rounds up. The rounded
  factor is what's graded, so a limit of 0.999 acts as 0.99.
- A discrepant set still gets its average. Whether to quote it is the reviewer's choice.
- If fewer than two are included without a result, the band without it is `ungraded`. So both of two
  included results are named, unless others take their place. But if the one that's left has an
  uncertainty that overflows, or is too precise for its value, there's `no average without it`.

### The limits of floats
- A value is taken as the shortest decimal that reads as its float, in the library too.
- A result that's too precise for its value is refused even if it's the only one included.
- Overflow in the precise results' fit, or in the uncertainty that their factor scales, refuses the
  submission, as it does in the fit of them all.

### Printed numbers
- The text report shows at least two digits of an uncertainty, and the value to the same place. With
  an exponent, a value has no more digits than a float holds, and a null result is `0e-27 ± 1.1e-26`.
- A number that shows as zero has no minus sign, and a count has no commas.
- A part of the breakdown is written as a value would be beside a tenth of the average's uncertainty,
  as that's shown to two digits. So beside ± 0.99 a part always has three places.
- A weight that's halfway between two thousandths, to nine places, is shown rounded away from zero.
