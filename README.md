# Measurements Fit to Average

A library, with a small command, that decides which published measurements enter a particle
property's average. It screens the papers, drops the superseded ones, and chooses among those that
share data. It returns their weighted average, a band for how well they agree, a reason for each
exclusion, each result whose removal would change the band, and a breakdown of the average.

## The command
Build it with `stet build`, and give it a submission as a file or on standard input. The example's
papers are made up.

    $ tmp/main examples/boson.json
    Average: 80.4122 ± 0.0077 GeV
    Scaled: 80.412 ± 0.019 GeV
    Agreement: discrepant (scale factor 2.40, χ² 17.33 for 3 degrees of freedom)

    Included (4)
      Alder 2022
      Birch electrons
      Birch muons
      Cedar lepton fit

    Excluded (3)
      Alder 2012: superseded by Alder 2022
      Cedar recoil fit: shares 'Cedar 2016' with Cedar lepton fit, which is more precise (no correlation supplied)
      Dogwood 2024: the policy doesn't accept the status 'preprint'

    Removing one would change the band (1)
      Alder 2022: consistent without it (scale factor 0.64); lets in Alder 2012

`--json` prints the report as JSON, with every digit. The exit code is 0 for a report, whatever its
band, 1 for a refused submission, 2 for a wrong option or an unreadable file, and 3 for lost output.
A closed pipe ends it quietly with 141.

In JSON, the average's `pivotal` lists the named results. Each has its `id`, `lets_in` and
`pushes_out`, and a `band_without` and a `scale_factor_without` if there are any. The average has
`graded_on`, the precise results' sorted ids, only if their scale factor is the larger.

## A submission
It has a `policy`, a list of `measurements`, and optionally a `unit` to print.

| A measurement's field | Meaning |
|-|-|
| `id`, `year`, `value` | Ids are distinct, and all values are in one unit. |
| `status` | `published`, `accepted`, `preprint`, `conference` or `retracted` |
| `uncertainties` | The parts of its *own* uncertainty, such as statistical and systematic, which add in quadrature |
| `shared_uncertainties` (optional) | For each named source, how far the value moves when that rises by one standard deviation, as in `{"beam energy": 0.1, "model": -0.03}` |
| `data_sets` | The names of the data that it used |
| `assumptions` (optional) | The names of what it takes for granted |
| `replaces` (optional) | The ids of the measurements that it supersedes |
| `correlations` (optional) | Correlations of its own uncertainty with others' own, by id. Either side may give one. |

| The policy's field | Meaning |
|-|-|
| `accepted_statuses` | From the best to the worst, and never `retracted` |
| `accepted_assumptions` (optional) | A paper that makes any other assumption is excluded. |
| `preferences` | Any of `smallest_uncertainty`, `newest`, `best_status` and `most_data_sets`, the most important first. The first id wins a tie. |
| `band_limits` (optional) | `{"consistent": 1, "strained": 2}` by default |
| `pinned` (optional) | The ids of results that come before all others in an overlap |

A submission is refused whole for an unknown field, an id that two measurements have, an unknown id,
a circle of replacements, correlations that are contradictory or total, numbers that overflow, a
source that one measurement gives twice, or two data sets or two sources whose names differ only in
case, spaces, dashes, minus signs, underscores, invisible characters or typographic forms, such as
ligatures and superscripts.

**Give each data set one name.** Any other difference makes it other data, so papers on "Run II" and
"Run 2" are both averaged, as if they didn't overlap. The same goes for sources.

## Pinning results
The preferences rank single results, so a combined paper at ± 4 displaces its two runs at ± 5 each,
though together they give ± 3.5. With `"pinned": ["run 1", "run 2"]` in the policy, the runs are
included instead, and the report says why the paper isn't:

    combined: shares 'Run 1' with run 1, which is pinned (no correlation supplied)

- An unpinned result that shares a data set with an included, pinned one gives way, unless their
  correlation is supplied. In JSON, its `decided_by` is `"pinned"`. It then displaces nothing, so
  those that it kept out may come in.
- **Pins never let data count twice.** If two pinned results share a data set with no correlation
  supplied, the preferences choose between them, and the reason says which preference decided.
- A pin doesn't get a result past the screen, save one that's superseded, or pass to its replacement.
- A pinned result is weighted and graded like any other, and named if retracting it would change the
  band.
- The list's order changes no report, nor does a repeated id. An unknown id refuses the submission,
  and the first is named.

## Shared sources, and the breakdown
A source, such as a calibration or a model, is fully correlated among the results that carry it, and
independent of other sources. A size of 0 means that a result doesn't carry it.

- Shared uncertainties come on top of `uncertainties`, so leave them out of those and out of
  `correlations`. A result's total has both kinds, in quadrature. The screen, `smallest_uncertainty`
  and the cutoff for precise results go by the total.
- Two results' covariance is their coefficient times their own uncertainties, plus the product of
  their sizes for each source. Neither the coefficients alone nor the combined correlations may be
  contradictory or total.
- A common source doesn't count as a supplied correlation in an overlap.
- **The scale factor still multiplies the whole uncertainty, shared parts too.**

These five results all carry a beam energy error of 0.1 MeV. `--breakdown` adds the last two sections.

    $ tmp/main --breakdown examples/beam.json
    Average: 3686.10 ± 0.10 MeV
    Scaled: 3686.10 ± 0.21 MeV
    Agreement: discrepant (scale factor 2.12, χ² 17.95 for 4 degrees of freedom)

    Included (5)
      a
      b
      c
      d
      e

    Excluded (0)

    Removing one would change the band (2)
      b: strained without it (scale factor 1.99)
      d: strained without it (scale factor 1.15)

    Weights (5)
      a: 0.148
      b: 0.103
      c: 0.411
      d: 0.302
      e: 0.037

    Uncertainty by source (2)
      beam energy: 0.100 MeV (5 results)
      unshared: 0.004 MeV

A weight is what a value is multiplied by in the average, and can be negative. A source's part is the
sum of weight times size, without its sign. `unshared` is what the own uncertainties and their
correlations contribute. The parts are unscaled, and add in quadrature to the unscaled uncertainty.

With `--json` too, the average gains `weights` (each with `id` and `weight`), `sources` (each with
`name`, `uncertainty` and `results`, the sorted ids) and `unshared_uncertainty`.

## How it decides
1. **Screen.** A paper needs an accepted status and assumptions, an uncertainty and a data set.
2. **Replacements.** It's superseded if one that passed the screen replaces it, even through others.
3. **Overlaps.** The rest are taken in order of preference, the pinned ones first. One is excluded if
   it shares a data set with one that's already in, and their correlation isn't supplied.
4. **Average.** Generalized least squares, which is inverse-variance weighting if nothing is correlated.
5. **Scale factor.** It's √(χ² / (N − 1)), to two places. The *precise* results are those whose
   uncertainty is at most 3·√N times the average's, which is the Particle Data Group's cutoff. Two or
   more of them also get a fit of their own. If its factor is larger, the report gives that factor,
   with its χ² and degrees of freedom, and says so, as in `among the 2 most precise`.
6. **Band.** It's `consistent` up to the first limit, `strained` up to the second, and `discrepant`
   above. One result is `ungraded`. If the factor is above 1, the uncertainty is also given
   multiplied by it.
7. **Who decides it.** Each measurement, even an excluded one, is named if resubmitting with it
   `retracted` would give another band, or `no average`. Its line lists those that its retraction
   `lets in`, and the others that it `pushes out`.

Results just inside the cutoff can still dilute a disagreement. 10 ± 3 and 20 ± 5 are `strained`, but
`consistent` beside 12 ± 15 and 13 ± 15.

NOTES.md has the finer rules.

## The library
Add it with `stet add PATH/src/averaging you/averaging`. `review` returns a `Report`, or fails with a
`Problem`. A report that has an `average` has a `breakdown` too. src/averaging/averaging.stet lists
the types. To pin results, set the `Policy`'s `pinned`. An `Overlap`'s `decided_by` is a `Decider`,
which is `:pinned` or has a preference's name, and an unknown pin fails with `:unknown_pin(id)`.

```stet
import you/averaging { Measurement, Paper, Policy }

fn main() {
  paper = Paper { id: "a", year: 2022, status: :published, uncertainties: [3.0], data_sets: ["x"] }
  other = Paper { ..paper, id: "b", uncertainties: [4.0], data_sets: ["y"] }
  report = averaging.review(
    [Measurement { paper, value: 10.0 }, Measurement { paper: other, value: 20.0 }],
    Policy { accepted_statuses: [:published], preferences: [:newest] },
  )
  if report.average is some(average) {
    Console.print("{average.value.to_fixed(1)}, {average.band.name}")  // 13.6, strained
  }
}
```

## What's proved, and what's tested
**Proved** of `review`, whenever it returns a report or refuses. That it never panics isn't proved.

| What's proved | Where the proof stops |
|-|-|
| Every measurement appears exactly once, as included or as excluded with a reason. | |
| No two included results name the same data set, unless their correlation is supplied, whatever sources they share and whatever is pinned. | It goes by the names that were given. |
| Changing the values changes no verdict, so nothing is excluded for disagreeing. | Extreme values can get the whole submission refused. |
| An included result passes the screen, and a reason from the screen is true. | Which of several true reasons is given |
| A result that passes the screen is superseded exactly when one that passes it too replaces it, directly or through others. The reason names such a paper. | That the paper named is the nearest |
| One that loses an overlap does share that data set, with no correlation, with the included result named. That's the most preferred included result that it conflicts with, counting pinned ones first. If both or neither are pinned, it's better by the preference named, and ties on those before it. If none is named, they all tie and its id comes first. | Adding up an uncertainty's parts, and rounding the total to 12 digits |
| A pinned result never loses an overlap to an unpinned one. An overlap is put down to a pin exactly when the loser is unpinned and conflicts with an included, pinned result, so never if there are no pins. | That the pins' order, or a repeated one, changes no report |
| There's an average exactly when something is included. It gives the fit of the included values and uncertainties, each once, and an excluded value can't change it or its band. | The fit's arithmetic, and that each correlation and source reaches it |
| There's a breakdown exactly when there's an average. It has one weight for each included result. Each source in it lists one result or more, and only included ones that carry it. | The weights' and parts' numbers, that no source or carrier is missed or repeated, and the order of the lists |
| The average's uncertainty is never 0, and no included result's is infinite. | That's checked on every call, and the submission is refused if not. |
| The band is what the policy's limits give the scale factor, and is ungraded just for one result. A larger factor never gets a better band. | Working out the scale factor and the scaled uncertainty |
| The scale factor is never below that of all the included results, nor that of the precise ones. The factor, χ² and the degrees of freedom are the precise ones' exactly when their factor is strictly larger. | Which results are precise, and listing their ids |
| If there's an average, a result is named exactly when resubmitting with it retracted gives another band, or numbers that can't be averaged. Its band and factor are the resubmission's, or none if that has no average. Those that it lets in and pushes out are the others whose inclusion changes. | That the lists are sorted, with no repeats. That if nothing is included, a retraction lets nothing in. |
| A submission that gets a report has no id that two measurements have, no unknown id, even among the pins, no correlation of a paper with itself, no two different correlations for one pair, and no two spellings of a data set or of a source. One that's refused for any of those really has it, and an unknown pin that's named is the first. | Which names count as two spellings |
| A submission that has none of those, and no circle of replacements, gets a report unless its numbers can't be averaged. Then either a float can't hold an included result's uncertainty, or a number of the average or of the fit without one result, or else the result that's blamed is included, and has a coefficient or a source in common with another that is. | That ordinary numbers don't overflow, and which correlations are possible. The proof would allow refusing any that isn't 0, and any common source. |

**Only tested:**
- Against a slow model, on random submissions with random band limits, pins, shared sources and
  correlations of any strength: which reason and which replacement is named, the ranking by
  uncertainty, the average, its uncertainties, χ², which results are precise, the scale factor with and
  without each result, the breakdown, the order of each list, and which correlations are possible.
- On random submissions: that their order and their sources' changes nothing, and that one with slips
  is refused exactly when it's unsound. Nothing proves that every circle of replacements is found.
- On random submissions: that the pins' order or a repeated pin changes nothing, and that pinning
  every result is the same as pinning none.
- On random submissions, to within round-off: that the weights add up to 1 and give the average, that
  the parts add up to its uncertainty, and that a source which all carry alike isn't averaged away.
- Against known answers: that the unit doesn't change how a scale factor is rounded or what ties with
  the cutoff, and that total correlations are refused, whatever the ids.
- Over Unicode's spaces, dashes, invisible characters and typographic forms: which spellings look alike.
- By examples: overflow, reading JSON, and each sentence of the text report and of a refusal.
  Nothing is proved of the command.

**Checked at run time:** the ranges of the inputs, that the correlations are possible, that the
results are finite, and that a circle of replacements really is one, before a submission is refused
for it.

## Speed
Any 100 measurements of ordinary size take about a tenth of a second at most, a fifth if each has 20
sources, and a second if each lists 1,000 data sets. Results that share a source cost what correlated
ones do: 300 with a common source take 2 s, and 600 take 27 s.

Each retraction gets a fresh average, so a large submission whose results
overlap or correlate can take hundreds of times longer than it did when a result was only dropped
from the fit.

| Submission | Before | Now | Twice as many take |
|-|-|-|-|
| 3,000 independent | 0.2 s | 0.5 s | 4 times as long |
| 2,000, half of which replace the other half | 0.02 s | 3 s | 8 times |
| 2,000, each overlapping the next | 0.03 s | 8 s | 8 times |
| 2,000, correlated in pairs | 0.1 s | 33 s | 8 times |
| 300, all correlated | 0.05 s | 2 s | 16 times |
| 1,000, each correlated with one common result | 1.4 s | 210 s | 16 times |
