# Notes

## Open questions
SPEC.md leaves these open. Each says what the program does today.

1. **What measures agreement?** The scale factor, √(χ² / (N − 1)), as in the Particle Data Group's
   reviews. Unlike theirs, it counts every included result, so many imprecise results can dilute a
   disagreement between two precise ones: 0 ± 1 and 7 ± 1 are `consistent` beside 24 of 3 ± 100.
2. **Does removing a result let others back in?** No. To see whether a result decides the band, it's
   dropped from the average, and what it had displaced or superseded stays out. So three of 0 ± 1, one
   of which displaced 9 ± 2, are `consistent` with nothing named, though a submission without that
   one is `discrepant`. The alternative is to review the whole submission again without each result.
3. **Does a replacement that can't be used still supersede?** Not if it fails the screen, so a
   preprint doesn't knock out a published result under a policy that refuses preprints. One that
   passes the screen does, even if it then loses an overlap, which can leave the older one's data unused.
4. **Do preferences rank single results or whole sets?** Single results. A preferred result can
   displace two others that would be more precise together.
5. **Are asymmetric uncertainties needed?** They aren't supported. The reviewer makes them symmetric.
6. **Should a total correlation refuse the whole submission?** It does, as when a combination is
   submitted beside its inputs, with their exact correlations. One of them could be excluded instead.
7. **How alike may two data sets' names be?** "Run 1-2" beside "Run 12" is refused, and so is "K- beam"
   beside "K beam", until one is renamed. But "Run.2" or "Run II" beside "Run 2" counts as other data,
   and so does a look-alike letter from another alphabet. A placeholder such as "-" or "n/a" counts as
   naming a data set. A list of the known data sets in the policy would settle all of these.

## Rules that must always hold
1. No two included results share a data set, unless their correlation is supplied.
2. A result is never excluded merely for disagreeing with the others.
3. Every submitted measurement appears exactly once, as included or as excluded with a true reason.
4. Nothing is included that the policy refuses, or that an acceptable result replaces.
5. The average and its band come from the included results alone, with their correlations.
6. A result is named as deciding the band exactly when the band is different without it.
7. The order in which measurements are submitted changes no verdict and no number.

## Other rules
- A measurement gets one reason, the first that applies: its status, an assumption, no uncertainty,
  no data set, a replacement, an overlap.
- A superseded result's reason names its nearest acceptable replacement, which may itself be
  superseded. An overlap's names the most preferred included result that it conflicts with.
- Uncertainties that agree to 12 significant digits tie.
- A data set doesn't contain another. A paper that uses several periods has to list each of them.
- A correlation of 0 counts as supplied. A correlation doesn't save a superseded result.
- Correlations are only tested for contradiction among the included results. They count as total
  when the others leave any result less than a billionth of its variance to itself. The one blamed
  is the first, by id, at which that happens among it and those before it.
- A strong correlation can put the average outside the range of the values, as least squares does.
- A scale factor that's halfway between two hundredths, to within a millionth, rounds up. The rounded
  factor is what's graded, so a limit of 0.999 acts as 0.99.
- A discrepant set still gets its average. Whether to quote it is the reviewer's choice.
- Of two included results, both are named as deciding the band, since one alone is ungraded.
- The text report shows at least two digits of an uncertainty, and the value to the same place. With
  an exponent, a value has no more digits than a float holds, and a null result is `0e-27 ± 1.1e-26`.
