# Measurements Fit to Average

A library, with a small command, that decides which published measurements enter a particle
property's average. It screens the papers, drops the superseded ones, and chooses among those that
share data. It returns their weighted average, a band for how well they agree, a reason for each
exclusion, each result whose removal would change the band, and a breakdown of the average.

## The command
Build it with `stet build`, and give it a submission as a file or on standard input. The example's
papers are made up.

    $ tmp/main examples/boson.json
    Average: 80.4122 ± 0.0077 GeV
    Scaled: 80.412 ± 0.019 GeV
    Agreement: discrepant (scale factor 2.40, χ² 17.33 for 3 degrees of freedom)

    Included (4)
      Alder 2022
      Birch electrons
      Birch muons
      Cedar lepton fit

    Excluded (3)
      Alder 2012: superseded by Alder 2022
      Cedar recoil fit: shares 'Cedar 2016' with Cedar lepton fit, which is more precise (no correlation supplied)
      Dogwood 2024: the policy doesn't accept the status 'preprint'

    Removing one would change the band (1)
      Alder 2022: consistent without it (scale factor 0.64); lets in Alder 2012

`--json` prints the report as JSON, with every digit. The exit code is 0 for a report, whatever its
band, 1 for a refused submission, 2 for a wrong option or an unreadable file, and 3 for lost output.
A closed pipe ends it quietly with 141.

In JSON, the average's `pivotal` lists the named results. Each has its `id`, `lets_in` and
`pushes_out`, and a `band_without` and a `scale_factor_without` if there are any. The average has
`graded_on`, the precise results' sorted ids, only if their scale factor is the larger.

## A submission
It has a `policy`, a list of `measurements`, and optionally a `unit` to print.

| A measurement's field | Meaning |
|-|-|
| `id`, `year`, `value` | Ids are distinct, and all values are in one unit. |
| `status` | `published`, `accepted`, `preprint`, `conference` or `retracted` |
| `uncertainties` | The parts of its *own* uncertainty, such as statistical and systematic, which add in quadrature |
| `shared_uncertainties` (optional) | For each named source, how far the value moves when that rises by one standard deviation, as in `{"beam energy": 0.1, "model": -0.03}` |
| `data_sets` | The names of the data that it used |
| `assumptions` (optional) | The names of what it takes for granted |
| `replaces` (optional) | The ids of the measurements that it supersedes |
| `correlations` (optional) | Correlations of its own uncertainty with others' own, by id. Either side may give one. |

| The policy's field | Meaning |
|-|-|
| `accepted_statuses` | From the best to the worst, and never `retracted` |
| `accepted_assumptions` (optional) | A paper that makes any other assumption is excluded. |
| `preferences` | Any of `smallest_uncertainty`, `newest`, `best_status` and `most_data_sets`, the most important first. The first id wins a tie. |
| `band_limits` (optional) | `{"consistent": 1, "strained": 2}` by default |
| `pinned` (optional) | The ids of results that come before all others in an overlap |

A submission is refused whole for an unknown field, an id that two measurements have, an unknown id,
a circle of replacements, correlations that are contradictory or total, numbers that overflow, a
source that one measurement gives twice, or two spellings of a data set or of a source.

Two names are *two spellings* if they differ only in case, spaces, dashes, the minus signs `−` (U+2212)
and `˗` (U+02D7), underscores, invisible characters, forms that Unicode's NFKD makes plain, such as
ligatures and superscripts, or marks from the same one of these groups:

- `'`, `‘`, `’`, the prime `′` and `ʼ` (U+02BC)
- `"`, `“`, `”`, `″`, and any two of the first group in a row
- `*` and `∗` (U+2217)
- `/`, `∕` (U+2215) and `⁄` (U+2044)

So `ψ`, `ψ'` and `ψ''` are three names, and `D` and `D*` are two.

**Give each data set one name.** Any other difference makes it other data, so papers on "Run II" and
"Run 2" are both averaged, as if they didn't overlap. The same goes for sources.

**Values of up to 15 significant digits are graded as written,** in every scale factor, so the unit
doesn't decide which way a halfway factor rounds. A longer value may lose its further digits. The fit
still uses floats, so round-off can decide the last digit of a factor above a billion, of a large one
with a nearly total correlation, or in a unit that puts the uncertainties below 1e-308.

**An included result's total uncertainty can't be below 1e-14 of its value's magnitude,** since lost
digits could then hide a disagreement. A tie, to 12 significant digits, is accepted. If nothing else
refuses the submission, the first such result by id does:

    'a' is too precise for its value, so subtract a common offset from the values

In the library, that's `:too_precise(id)`. If a retraction would let such a result in, the report says
`no average without it`. The limit goes by the total, so subtract an offset too if values of more than
15 digits have a dominant source or a strong correlation.

## Pinning results
The preferences rank single results, so a combined paper at ± 4 displaces its two runs at ± 5 each,
though together they give ± 3.5. With `"pinned": ["run 1", "run 2"]` in the policy, the runs are
included instead, and the report says why the paper isn't:

    combined: shares 'Run 1' with run 1, which is pinned (no correlation supplied)

- An unpinned result that shares a data set with an included, pinned one gives way, unless their
  correlation is supplied. In JSON, its `decided_by` is `"pinned"`. It then displaces nothing, so
  those that it kept out may come in.
- **Pins never let data count twice.** If two pinned results share a data set with no correlation
  supplied, the preferences choose between them, and the reason says which preference decided.
- A pin doesn't get a result past the screen, save one that's superseded, or pass to its replacement.
- A pinned result is weighted and graded like any other, and named if retracting it would change the
  band.
- The list's order changes no report, nor does a repeated id. An unknown id refuses the submission,
  and the first is named.

## Shared sources, and the breakdown
A source, such as a calibration or a model, is fully correlated among the results that carry it, and
independent of other sources. A size of 0 means that a result doesn't carry it.

- Shared uncertainties come on top of `uncertainties`, so leave them out of those and out of
  `correlations`. A result's total has both kinds, in quadrature. The screen, `smallest_uncertainty`
  and the cutoff for precise results go by the total.
- Two results' covariance is their coefficient times their own uncertainties, plus the product of
  their sizes for each source. Neither the coefficients alone nor the combined correlations may be
  contradictory or total.
- A common source doesn't count as a supplied correlation in an overlap.
- **The scale factor still multiplies the whole uncertainty, shared parts too.**

These five results all carry a beam energy error of 0.1 MeV. `--breakdown` adds the last two sections.

    $ tmp/main --breakdown examples/beam.json
    Average: 3686.10 ± 0.10 MeV
    Scaled: 3686.10 ± 0.21 MeV
    Agreement: discrepant (scale factor 2.12, χ² 17.95 for 4 degrees of freedom)

    Included (5)
      a
      b
      c
      d
      e

    Excluded (0)

    Removing one would change the band (2)
      b: strained without it (scale factor 1.99)
      d: strained without it (scale factor 1.15)

    Weights (5)
      a: 0.148
      b: 0.103
      c: 0.411
      d: 0.302
      e: 0.037

    Uncertainty by source (2)
      beam energy: 0.100 MeV (5 results)
      unshared: 0.004 MeV

A weight is what a value is multiplied by in the average, and can be negative. A source's part is the
sum of weight times size, without its sign. `unshared` is what the own uncertainties and their
correlations contribute. The parts are unscaled, and add in quadrature to the unscaled uncertainty.

With `--json` too, the average gains `weights` (each with `id` and `weight`), `sources` (each with
`name`, `uncertainty` and `results`, the sorted ids) and `unshared_uncertainty`.

**A nearly total correlation can spoil the average.** Runs of 97 ± 5 and 103 ± 5 give 100.0 ± 3.5. Beside
their combination, 100.1 ± 3.5, correlated 0.707 with each, they give 102.5 ± 3.0. So if any weight, as
the breakdown shows it, is below -1.000, this line follows the Agreement line:

    Caution: check the correlations, which give a weight below -1 to run 1, run 2

Only then, the JSON average has those sorted ids as `large_negative_weights`. Neither needs
`--breakdown`. The library's `Average` has the same field, which is otherwise `none`.

## How it decides
1. **Screen.** A paper needs an accepted status and assumptions, an uncertainty and a data set.
2. **Replacements.** It's superseded if one that passed the screen replaces it, even through others.
3. **Overlaps.** The rest are taken in order of preference, the pinned ones first. One is excluded if
   it shares a data set with one that's already in, and their correlation isn't supplied.
4. **Average.** Generalized least squares, which is inverse-variance weighting if nothing is correlated.
5. **Scale factor.** It's √(χ² / (N − 1)), to two places. The *precise* results are those whose
   uncertainty is at most 3·√N times the average's, which is the Particle Data Group's cutoff. Two or
   more of them also get a fit of their own. If its factor is larger, the report gives that factor,
   with its χ² and degrees of freedom, and says so, as in `among the 2 most precise`.
6. **Band.** It's `consistent` up to the first limit, `strained` up to the second, and `discrepant`
   above. One result is `ungraded`. If the factor is above 1, the uncertainty is also given
   multiplied by it.
7. **Who decides it.** Each measurement, even an excluded one, is named if resubmitting with it
   `retracted` would give another band, or `no average`. Its line lists those that its retraction
   `lets in`, and the others that it `pushes out`.

NOTES.md has the finer rules.

## What the report won't warn you of
- **Imprecise results can still dilute a disagreement.** 10 ± 3 and 20 ± 5 are `strained`, but
  `consistent` beside 12 ± 15 and 13 ± 15, which are just inside the cutoff. Those far outside it
  dilute too if only one result is precise, and a common source widens the cutoff.
- **The band ignores how many results there are.** 6 ± 1 beside forty of 0 ± 1 is `consistent`, with
  nothing named.
- **A pinned result's data can go unused,** if its replacement supersedes it and then loses an overlap.
- **A replacement doesn't inherit correlations.** Repeat them, or they're dropped.
- **A result stays in if its erratum fails the screen,** and nothing says that the erratum corrects it.
- **`replaces` is believed,** even if it has an old result supersede a newer one.
- **A coefficient with a result that has no uncertainty of its own adds nothing,** but still lets the
  two share a data set.
- **The included data sets aren't listed,** so check their names yourself. "Run 1+2" doesn't overlap
  "Run 1".

## The library
Add it with `stet add PATH/src/averaging you/averaging`. `review` returns a `Report`, or fails with a
`Problem`. A report that has an `average` has a `breakdown` too. src/averaging/averaging.stet lists
the types. To pin results, set the `Policy`'s `pinned`. An `Overlap`'s `decided_by` is a `Decider`,
which is `:pinned` or has a preference's name, and an unknown pin fails with `:unknown_pin(id)`.

```stet
import you/averaging { Measurement, Paper, Policy }

fn main() {
  paper = Paper { id: "a", year: 2022, status: :published, uncertainties: [3.0], data_sets: ["x"] }
  other = Paper { ..paper, id: "b", uncertainties: [4.0], data_sets: ["y"] }
  report = averaging.review(
    [Measurement { paper, value: 10.0 }, Measurement { paper: other, value: 20.0 }],
    Policy { accepted_statuses: [:published], preferences: [:newest] },
  )
  if report.average is some(average) {
    Console.print("{average.value.to_fixed(1)}, {average.band.name}")  // 13.6, strained
  }
}
```

## What's proved, and what's tested
**Proved** of the library's `review`, whenever it returns a report or refuses. That it never panics
isn't proved. Nor is anything about the command, which reads the JSON and prints the report.

*What's included*
- Every measurement appears exactly once, as included or as excluded with a reason.
- No two included results name the same data set, unless their correlation is supplied. Pins and
  shared sources make no exception.
- Changing the values changes no verdict, so nothing is excluded for disagreeing. Extreme values can
  still get the whole submission refused.
- An included result passes the screen, and a reason from the screen is true.
- A result that passes the screen is superseded exactly when another that passes replaces it, directly
  or through others. The reason names such a paper.
- An overlap's reason is true. The two results *conflict*: they share the data set named, with no
  correlation supplied. The winner is the highest ranked included result that the loser conflicts with.
  The reason gives what first tells them apart: a pin, then each preference in turn, then their ids.
- A pinned result never loses an overlap to an unpinned one, though it can lose to another pinned one.
- An overlap's reason says `is pinned` exactly when the loser is unpinned, and conflicts with an
  included result that's pinned.

*The average and its band*
- There's an average exactly when something is included. Each included value and uncertainty goes into
  its fit once, and an excluded value can't change the average or its band.
- The band is what the policy's limits give the scale factor, so a larger factor never gets a better
  band. An average is `ungraded` exactly when it has one result.
- The scale factor is the larger of two: that of all the included results, and that of the precise
  ones. χ² and the degrees of freedom come from the same results, or from all of them in a tie.
- Every average has a breakdown, with one weight for each included result. Each source in it lists one
  result or more, and only included ones that carry it.
- `large_negative_weights` is there exactly when a weight in the breakdown rounds to below -1.000, and
  has just those ids. The rounding, and the printed caution, are only tested.
- In a report with an average, a result is named exactly when resubmitting with it retracted gives
  another band, or numbers that can't be averaged. The band and factor without it are that
  resubmission's, and so are the results that it lets in and pushes out.

*Refusals*
- These slips are always refused: an id that two measurements have, an unknown id or pin, a paper's
  correlation with itself, two different correlations for one pair, and two spellings of a data set or
  a source. A slip that's reported is really there, and an unknown pin that's named is the first.
- No result that's too precise for its value is averaged. One that's refused as such is the first by id
  of the included ones that are.
- Otherwise a submission is refused only for a circle of replacements, for overflow in averaging or
  grading the included results, or for correlations. A result that's blamed for its correlations is
  included, and has a coefficient or a source in common with another included one.

**Where the proofs stop.** These are only tested:
- **The arithmetic.** No number is proved right: not the average, its uncertainties, χ², the scale
  factor or the breakdown. Nor is it proved that each correlation and source reaches the fit. The rules
  above trust the program's own total uncertainties, and its choice of the precise results. That values
  are graded as written is only tested too.
- **Which numbers are refused.** The proofs would allow ordinary numbers to overflow, possible
  correlations or a common source to be refused, and impossible correlations to be accepted. They
  trust the program's test of what's too precise, and don't say that other refusals come before it.
- **Which names count as two spellings.** Data under two names that aren't recognized as alike counts
  twice.
- **Which true reason is given** when the screen has several, and that the replacement named is the
  nearest.
- **Order.** That the order of the measurements, sources and pins changes no verdict or number, nor
  does a repeated pin.
- **The report's lists.** That they're sorted and have no repeats, that `graded_on` has the right ids,
  and that the breakdown misses no source, or result that carries one.
- **That every circle of replacements is found.**

**How it's tested:**
- Against a slow model, on random submissions with random band limits, pins, shared sources and
  correlations of any strength: which reason and which replacement is named, the ranking by
  uncertainty, the average, its uncertainties, χ², which results are precise, the scale factor with and
  without each result, the breakdown, the caution, the order of each list, and which correlations are
  possible.
- On random submissions: that their order and their sources' changes nothing, and that one with slips
  is refused exactly when it's unsound.
- On random submissions: that the pins' order or a repeated pin changes nothing, and that pinning
  every result is the same as pinning none.
- On random submissions, to within round-off: that the weights add up to 1 and give the average, that
  the parts add up to its uncertainty, and that a source which all carry alike isn't averaged away.
- Against known answers: that the unit doesn't change how a scale factor is rounded, for values of up
  to 15 digits, or what ties with the cutoff or the limit of 1e-14. Also that independent results with
  longer values are refused or graded nearly right, and that total correlations are refused, whatever
  the ids.
- By reading reports back: that the caution matches the printed weights, that no zero has a minus sign,
  and that no count has a comma.
- Over Unicode's spaces, dashes, invisible characters and NFKD forms, and the marks listed above: which
  spellings look alike.
- By examples: overflow, reading JSON, and each sentence of the text report and of a refusal.

**Checked on every call:** the inputs are in range, the correlations are possible, the average's numbers
and each included uncertainty are finite, the average's uncertainty isn't 0, and no included result is
too precise. If not, the submission is refused. A circle of replacements is checked to be one before a
submission is refused for it.

## Speed
Any 100 measurements of ordinary size take about a tenth of a second at most, a fifth if each has 20
sources, and a second if each lists 1,000 data sets. Results that share a source cost what correlated
ones do: 300 with a common source take 2 s, and 600 take 27 s.

Each retraction gets a fresh average, so a large submission whose results
overlap or correlate can take hundreds of times longer than it did when a result was only dropped
from the fit.

| Submission | Before | Now | Twice as many take |
|-|-|-|-|
| 3,000 independent | 0.2 s | 0.5 s | 4 times as long |
| 2,000, half of which replace the other half | 0.02 s | 3 s | 8 times |
| 2,000, each overlapping the next | 0.03 s | 8 s | 8 times |
| 2,000, correlated in pairs | 0.1 s | 33 s | 8 times |
| 300, all correlated | 0.05 s | 2 s | 16 times |
| 1,000, each correlated with one common result | 1.4 s | 210 s | 16 times |
