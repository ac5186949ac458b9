# Measurements Fit to Average

This is a library, with a small command, for a reviewer who averages the published measurements of a
particle's mass or another property. Papers often reuse the same collisions, so averaging them all
would count some data twice. You supply the measurements and your policy for including them. The
program decides which of them enter the average, and gives a reason for each that it leaves out. It
then averages the rest, and grades how well they agree. It never drops a result for disagreeing.

## A first example
The input is a *submission*, which is written in JSON. This one is examples/meson.json, and its papers
are made up.

    {
      "unit": "MeV",
      "policy": { "accepted_statuses": ["published"], "preferences": ["smallest_uncertainty"] },
      "measurements": [
        { "id": "Alder", "year": 2019, "status": "published",
          "value": 782.1, "uncertainties": [0.3, 0.4], "data_sets": ["Alder run 1"] },
        { "id": "Birch early", "year": 2020, "status": "published",
          "value": 782.9, "uncertainties": [0.8], "data_sets": ["Birch run 1"] },
        { "id": "Birch full", "year": 2022, "status": "published",
          "value": 782.4, "uncertainties": [0.4], "data_sets": ["Birch run 1", "Birch run 2"] },
        { "id": "Cedar", "year": 2023, "status": "published",
          "value": 783.5, "uncertainties": [0.6], "data_sets": ["Cedar scan"] }
      ]
    }

Build the command, and give it the submission as a file or on standard input.

    $ stet build
    $ tmp/main examples/meson.json
    Average: 782.54 ± 0.28 MeV
    Scaled: 782.54 ± 0.36 MeV
    Agreement: strained (scale factor 1.31, χ² 3.46 for 2 degrees of freedom)

    Included (3)
      Alder
      Birch full
      Cedar

    Excluded (1)
      Birch early: shares 'Birch run 1' with Birch full, which is more precise (no correlation supplied)

    Removing one would change the band (1)
      Cedar: consistent without it (scale factor 0.47)

Both Birch papers used "Birch run 1", so only the one with the smaller uncertainty is included. The three
included values scatter a little more than their uncertainties suggest. So their agreement is graded
`strained`, and the Scaled line widens the uncertainty to cover the scatter. The last section says that
the grade hangs on Cedar, which stays in the average all the same.

## How it decides
The first three steps choose the results, without looking at their values.

1. **The screen** judges each paper by itself. A paper needs a status and assumptions that the policy
   accepts, an uncertainty and a data set.
2. **Replacements** come next. A paper is *superseded* if one that passed the screen replaces it, even
   through others.
3. **Overlaps** are settled last. Two results *conflict* if they share a data set and their correlation
   isn't supplied. The results are taken in the order of the policy's preferences, and one is excluded
   if it conflicts with one that's already in. The policy can *pin* results, which are then taken first.

The other steps work on the included results.

4. **The average** is a generalized least squares fit, which is inverse-variance weighting if nothing
   is correlated.
5. **The scale factor** measures the scatter. For N results it's √(χ² / (N − 1)), to two places. If it's
   above 1, the report also gives the uncertainty multiplied by it.
6. **The precise results** are checked by themselves, since results with large uncertainties can dilute
   a disagreement. A result is *precise* if its uncertainty is at most 3·√N times the average's, which
   is the Particle Data Group's *cutoff*. If two or more are precise, they get a second fit. If its
   scale factor is larger, the report gives that factor, with its χ² and degrees of freedom, and says
   so, as in `among the 2 most precise`.
7. **The band** is the grade that the scale factor gets. It's `consistent` up to 1, `strained` up to 2,
   and `discrepant` above that, unless the policy sets other limits. A single result is `ungraded`.
8. **The named results** are those that the band hangs on. A measurement, even an excluded one, is
   *named* under "Removing one would change the band" if resubmitting with it `retracted` would give
   another band, or `no average`. Its line lists the results that its retraction `lets in`, and the
   others that it `pushes out`.

NOTES.md has the finer rules.

## Writing a submission
A submission has a `policy`, a list of `measurements`, and optionally a `unit` to print.
examples/boson.json shows more of the fields.

| A measurement's field | Meaning |
|-|-|
| `id`, `year`, `value` | Ids are distinct, and all values are in one unit. |
| `status` | `published`, `accepted`, `preprint`, `conference` or `retracted` |
| `uncertainties` | The parts of its *own* uncertainty, such as statistical and systematic, which add in quadrature |
| `shared_uncertainties` (optional) | For each named source, how far the value moves when that rises by one standard deviation, as in `{"beam energy": 0.1, "model": -0.03}` |
| `data_sets` | The names of the data that it used |
| `assumptions` (optional) | The names of what it takes for granted |
| `replaces` (optional) | The ids of the measurements that it supersedes |
| `correlations` (optional) | Correlations of its own uncertainty with others' own, by id. Either side may give one. |

| The policy's field | Meaning |
|-|-|
| `accepted_statuses` | From the best to the worst, and never `retracted` |
| `accepted_assumptions` (optional) | A paper that makes any other assumption is excluded. |
| `preferences` | Any of `smallest_uncertainty`, `newest`, `best_status` and `most_data_sets`, the most important first. The first id wins a tie. |
| `band_limits` (optional) | `{"consistent": 1, "strained": 2}` by default |
| `pinned` (optional) | The ids of results that come before all others in an overlap |

A submission is refused whole for an unknown field, an id that two measurements have, an unknown id,
a circle of replacements, correlations that are contradictory or total, numbers that overflow, or a
source that one measurement gives twice. It's also refused for two spellings of one name, or for an
uncertainty that's far too small beside its value, as "Fine points" explains.

### Pinning results
The preferences rank single results, so a combined paper at ± 4 displaces its two runs at ± 5 each,
though together they give ± 3.5. With `"pinned": ["run 1", "run 2"]` in the policy, the runs are
included instead, and the report says why the paper isn't:

    combined: shares 'Run 1' with run 1, which is pinned (no correlation supplied)

- An unpinned result that shares a data set with an included, pinned one gives way, unless their
  correlation is supplied. In JSON, its `decided_by` is `"pinned"`. It then displaces nothing, so
  those that it kept out may come in.
- **Pins never let data count twice.** If two pinned results share a data set with no correlation
  supplied, the preferences choose between them, and the reason says which preference decided.
- A pin doesn't get a result past the screen, save one that's superseded, or pass to its replacement.
- A pinned result is weighted and graded like any other, and named if retracting it would change the
  band.
- The list's order changes no report, nor does a repeated id. An unknown id refuses the submission,
  and the first is named.

### Shared sources, and the breakdown
A *source*, such as a calibration or a model, is fully correlated among the results that carry it, and
independent of other sources. A size of 0 means that a result doesn't carry it.

- Shared uncertainties come on top of `uncertainties`, so leave them out of those and out of
  `correlations`. A result's total has both kinds, in quadrature. The screen, `smallest_uncertainty`
  and the cutoff for precise results go by the total.
- Two results' covariance is their coefficient times their own uncertainties, plus the product of
  their sizes for each source. Neither the coefficients alone nor the combined correlations may be
  contradictory or total.
- A common source doesn't count as a supplied correlation in an overlap.
- **The scale factor still multiplies the whole uncertainty, shared parts too.**

These five results all carry a beam energy error of 0.1 MeV. The option `--breakdown` adds the last two
sections, which are the *breakdown*.

    $ tmp/main --breakdown examples/beam.json
    Average: 3686.10 ± 0.10 MeV
    Scaled: 3686.10 ± 0.21 MeV
    Agreement: discrepant (scale factor 2.12, χ² 17.95 for 4 degrees of freedom)

    Included (5)
      a
      b
      c
      d
      e

    Excluded (0)

    Removing one would change the band (2)
      b: strained without it (scale factor 1.99)
      d: strained without it (scale factor 1.15)

    Weights (5)
      a: 0.148
      b: 0.103
      c: 0.411
      d: 0.302
      e: 0.037

    Uncertainty by source (2)
      beam energy: 0.100 MeV (5 results)
      unshared: 0.004 MeV

A weight is what a value is multiplied by in the average, and can be negative. A source's part is the
sum of weight times size, without its sign. `unshared` is what the own uncertainties and their
correlations contribute. The parts are unscaled, and add in quadrature to the unscaled uncertainty.

**A nearly total correlation can spoil the average.** Runs of 97 ± 5 and 103 ± 5 give 100.0 ± 3.5. Beside
their combination, 100.1 ± 3.5, correlated 0.707 with each, they give 102.5 ± 3.0. So if any weight, as
the breakdown shows it, is below -1.000, this *caution* follows the Agreement line, with or without
`--breakdown`:

    Caution: check the correlations, which give a weight below -1 to run 1, run 2

## JSON reports and exit codes
`--json` prints the report as JSON, with every digit.

- The average's `pivotal` lists the named results. Each has its `id`, `lets_in` and `pushes_out`, and a
  `band_without` and a `scale_factor_without` if there are any.
- The average has `graded_on`, the precise results' sorted ids, only if their scale factor is the larger.
- It has `large_negative_weights`, the caution's sorted ids, only if there's a caution.
- With `--breakdown`, it gains `weights` (each with `id` and `weight`), `sources` (each with `name`,
  `uncertainty` and `results`, the sorted ids) and `unshared_uncertainty`.

The exit code is 0 for a report, whatever its band, 1 for a refused submission, 2 for a wrong option or
an unreadable file, and 3 for lost output. A closed pipe ends the command quietly with 141.

## What the report won't warn you of
- **Imprecise results can still dilute a disagreement.** 10 ± 3 and 20 ± 5 are `strained`, but
  `consistent` beside 12 ± 15 and 13 ± 15, which are just inside the cutoff. Those far outside it
  dilute too if only one result is precise, and a common source widens the cutoff.
- **The band ignores how many results there are.** 6 ± 1 beside forty of 0 ± 1 is `consistent`, with
  nothing named.
- **A result's data can go unused,** even if it's pinned, when its replacement supersedes it and then
  loses an overlap.
- **A replacement doesn't inherit correlations.** Repeat them, or they're dropped.
- **A result stays in if its erratum fails the screen,** and nothing says that the erratum corrects it.
- **`replaces` is believed,** even if it has an old result supersede a newer one.
- **A coefficient with a result that has no uncertainty of its own adds nothing,** but still lets the
  two share a data set.
- **The included data sets aren't listed,** so check their names yourself. "Run 1+2" doesn't overlap
  "Run 1", so a paper that uses several periods has to list each of them.

## Fine points
### Names
**Give each data set one name.** Papers on "Run II" and "Run 2" are both averaged, as if they didn't
overlap. The same goes for sources.

The program only catches names that are *two spellings* of one, and then refuses the submission. Those
differ only in case, spaces, dashes, the minus signs `−` (U+2212) and `˗` (U+02D7), underscores,
invisible characters, forms that Unicode's NFKD makes plain, such as ligatures and superscripts, or
marks from the same one of these groups:

- `'`, `‘`, `’`, the prime `′` and `ʼ` (U+02BC)
- `"`, `“`, `”`, `″`, and any two of the first group in a row
- `*` and `∗` (U+2217)
- `/`, `∕` (U+2215) and `⁄` (U+2044)

So "Run 1-2" beside "Run 12" is refused, as is "K- beam" beside "K beam", until one is renamed. Any other
difference makes another name, even a dot, as in "Run.2", or a look-alike letter from another alphabet.
`ψ`, `ψ'` and `ψ''` are three names, and `D` and `D*` are two.

### Values with many digits
**Values of up to 15 significant digits are graded as written,** in every scale factor, so the unit
doesn't decide which way a halfway factor rounds. A longer value may lose its further digits. The fit
still uses floats, so round-off can decide the last digit of a factor above a billion, of a large one
with a nearly total correlation, or in a unit that puts the uncertainties below 1e-308.

**An included result's total uncertainty can't be below 1e-14 of its value's magnitude,** since lost
digits could then hide a disagreement. Such a result is *too precise for its value*, which has nothing
to do with the cutoff. A tie, to 12 significant digits, is accepted. If nothing else refuses the
submission, the first such result by id does:

    'a' is too precise for its value, so subtract a common offset from the values

If a retraction would let such a result in, the report says `no average without it`. The limit goes by
the total, so subtract an offset too if values of more than 15 digits have a dominant source or a strong
correlation.

## The library
Add it with `stet add PATH/src/averaging you/averaging`. Its one call, `review`, returns a `Report`, or
fails with a `Problem`. src/averaging/averaging.stet lists the types.

```stet
import you/averaging { Measurement, Paper, Policy }

fn main() {
  paper = Paper { id: "a", year: 2022, status: :published, uncertainties: [3.0], data_sets: ["x"] }
  other = Paper { ..paper, id: "b", uncertainties: [4.0], data_sets: ["y"] }
  report = averaging.review(
    [Measurement { paper, value: 10.0 }, Measurement { paper: other, value: 20.0 }],
    Policy { accepted_statuses: [:published], preferences: [:newest] },
  )
  if report.average is some(average) {
    Console.print("{average.value.to_fixed(1)}, {average.band.name}")  // 13.6, strained
  }
}
```

- A report that has an `average` has a `breakdown` too. The average's `large_negative_weights` is `none`
  unless there's a caution.
- To pin results, set the `Policy`'s `pinned`. An `Overlap`'s `decided_by` is a `Decider`, which is
  `:pinned` or has a preference's name.
- An unknown pin fails with `:unknown_pin(id)`, and a result that's too precise for its value with
  `:too_precise(id)`.

## What's proved, and what's only tested
The choice of results is proved, and the arithmetic is only tested.

A proof here is checked by the compiler, and covers every possible submission. The proofs show that
every paper is accounted for, that no data set is counted twice under one name unless you supply the
correlation, and that no result is dropped for its value. They also show that the band follows from the
scale factor, and that a result is named exactly when retracting it would change the band or leave
numbers that can't be averaged.

No number is proved right. The numbers are compared with those of a second, independent calculation, on
thousands of random submissions, which could miss a rare fault. Reading the JSON and printing the report
are only tested too.

`stet prove --thorough` checks the proofs, and `stet test --thorough --scripts` runs the tests.

### What's proved
These hold of the library's `review`, whenever it returns a report or refuses. That it never crashes
isn't proved.

*What's included*
- Every measurement appears exactly once, as included or as excluded with a reason.
- No two included results name the same data set, unless their correlation is supplied. Pins and
  shared sources make no exception.
- Changing the values changes no verdict, so nothing is excluded for disagreeing. Extreme values can
  still get the whole submission refused.
- An included result passes the screen, and a reason from the screen is true.
- A result that passes the screen is superseded exactly when another that passes replaces it, directly
  or through others. The reason names such a paper.
- An overlap's reason is true. The two results conflict over the data set that it gives, and the winner
  is the highest ranked included result that the loser conflicts with. The reason gives what first
  tells them apart: a pin, then each preference in turn, then their ids.
- A pinned result never loses an overlap to an unpinned one, though it can lose to another pinned one.
- An overlap's reason says `is pinned` exactly when the loser is unpinned, and conflicts with an
  included result that's pinned.

*The average and its band*
- There's an average exactly when something is included. Each included value and uncertainty goes into
  its fit once, and an excluded value can't change the average or its band.
- The band is what the policy's limits give the scale factor, so a larger factor never gets a better
  band. An average is `ungraded` exactly when it has one result.
- The scale factor is the larger of two: that of all the included results, and that of the precise
  ones. χ² and the degrees of freedom come from the same results, or from all of them in a tie.
- Every average has a breakdown, with one weight for each included result. Each source in it lists one
  result or more, and only included ones that carry it.
- `large_negative_weights` is there exactly when a weight in the breakdown rounds to below -1.000, and
  has just those ids.
- In a report with an average, a result is named exactly when resubmitting with it retracted gives
  another band, or numbers that can't be averaged. The band and factor without it are that
  resubmission's, and so are the results that it lets in and pushes out.

*Refusals*
- These slips are always refused: an id that two measurements have, an unknown id or pin, a paper's
  correlation with itself, two different correlations for one pair, and two spellings of a data set or
  a source. A slip that's reported is really there, and an unknown pin that's named is the first.
- No result that's too precise for its value is averaged. One that's refused as such is the first by id
  of the included ones that are.
- Otherwise a submission is refused only for a circle of replacements, for overflow in averaging or
  grading the included results, or for correlations. A result that's blamed for its correlations is
  included, and has a coefficient or a source in common with another included one.

### What's only tested
The second calculation is a slow *model*, which calls none of the library. It's given random
submissions, with random band limits, pins, shared sources and correlations of any strength.

- **The arithmetic** is compared with the model's: the average, its uncertainties, χ², the scale factor
  with and without each result, the breakdown and the caution. The proofs trust the program's total
  uncertainties, its choice of the precise results and its rounding of weights, and don't show that each
  correlation and source reaches the fit. Other random tests check that, to within round-off, the
  weights add up to 1 and give the average, the parts add up to its uncertainty, and a source that all
  carry alike isn't averaged away.
- **Grading as written** is tested against known answers. The unit mustn't change how a scale factor is
  rounded, for values of up to 15 digits, or what ties with the cutoff or the limit of 1e-14. Independent
  results with longer values have to be refused or graded nearly right.
- **Which numbers are refused** is tested against the model and known answers for correlations, and by
  examples for overflow. The proofs would allow ordinary numbers to overflow, possible correlations or a
  common source to be refused, and impossible correlations to be accepted. They trust the program's test
  of what's too precise for its value, and don't say that other refusals come before it.
- **Which names count as two spellings** is tested over Unicode's spaces, dashes, invisible characters
  and NFKD forms, and the marks listed above. Data under two names that aren't recognized as alike
  counts twice.
- **That every circle of replacements is found** is tested on random submissions with slips, which have
  to be refused exactly when they're unsound.
- **Which true reason is given,** when the screen has several, is compared with the model's. So are the
  choice of the nearest replacement, and the ranking by uncertainty.
- **The report's lists** are compared with the model's, to check that they're sorted and have no
  repeats, that `graded_on` has the right ids, and that the breakdown misses no source, or result that
  carries one.
- **The order** of the measurements, sources and pins is shuffled, and mustn't change a verdict or a
  number. Nor may a repeated pin, and pinning every result has to be the same as pinning none.
- **The command** is tested by examples, for reading JSON and for each sentence of a report or a
  refusal. Reports are also read back, to check that the caution matches the printed weights, that no
  zero has a minus sign, and that no count has a comma.

### What's checked on every call
The program checks that the inputs are in range, the correlations are possible, the average's numbers
and each included uncertainty are finite, the average's uncertainty isn't 0, and no included result is
too precise for its value. If not, the submission is refused. A circle of replacements is checked to be
one before a submission is refused for it.

## Speed
Any 100 measurements of ordinary size take about a tenth of a second at most, a fifth if each has 20
sources, and a second if each lists 1,000 data sets.

To find the named results, the program averages afresh for each retraction. So a large submission is
slow if its results overlap, correlate or share a source. These times are from a shared machine, where
they vary by up to a factor of two.

| Submission | Time | Twice as many take |
|-|-|-|
| 3,000 independent | 0.5 s | 4 times as long |
| 2,000, half of which replace the other half | 4 s | 8 times |
| 2,000, each overlapping the next | 10 s | 8 times |
| 2,000, correlated in pairs | 45 s | 8 times |
| 300, all correlated or with a common source | 3 s | 16 times |
| 600 with a common source | 50 s | 16 times |
| 1,000, each correlated with one common result | 6 minutes | 16 times |
