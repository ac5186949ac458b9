# Reviews
Both bugs below have since been fixed, as have points 3, 11 and 12. The owner has kept the other points
as they are, and README.md covers them.

## 2027-01-08, at ae1e8ce (after pinned results)
One bug, in how names are compared. None was found in pinning or in the arithmetic.

### Tried
- 8,000 random submissions with pins, ties, replacements, correlations and sources, in units from
  1e-200 to 1e150, against a separate 50-digit model. Every reason, refusal, average, band, breakdown
  and named result matched. Reordering the measurements or the pins, or repeating pins, changed none.
- Pins that conflict, or are superseded, unknown, blank or of the wrong type. Repeated JSON keys, extreme
  numbers, control characters, and 29 pairs of look-alike names.
- Input that's empty, cut short, doubled, in another encoding, behind a link, or the command's own
  output. A full disk. README.md's library example, with and without a pin.
- Large submissions with pins: 3,000 independent, chained or on one data set (about 1 s at most), 100
  with 1,000 data sets each (1 to 1.4 s), and 2,000 that each overlap the next (9 to 13 s).

### Bug: a typographic apostrophe hides an overlap or a shared source
The first name has a typed apostrophe (U+0027), and the second a curly one (U+2019), as in pasted text.

    {"policy": {"accepted_statuses": ["published"], "preferences": ["newest"]}, "measurements": [
      {"id": "a", "year": 2020, "status": "published", "value": 10, "uncertainties": [1], "data_sets": ["ψ' scan"]},
      {"id": "b", "year": 2021, "status": "published", "value": 11, "uncertainties": [1], "data_sets": ["ψ’ scan"]}]}

- **Right answer:** a refusal for two spellings. README.md promises one for names that differ only in
  "typographic forms", and SPEC.md forbids counting a data set twice.
- **What it did:** it exits with 0, includes both, and gives `10.50 ± 0.71` with no warning. With one
  spelling, `a` is excluded and the average is `11.0 ± 1.0`.
- **With sources, the band is wrong too.** Take 10 ± 0.1 with `{"ψ' mass": 1}`, and 11 ± 0.1 with
  `{"ψ’ mass": 1}`, on separate data. They're `consistent` (0.70), but `discrepant` (7.07) with one spelling.
- These pairs get through as well: `'` and the prime `′` (U+2032), straight and curly double quotes,
  `D*` and `D∗` (U+2217), `J/ψ` and `J∕ψ` (U+2215), and `K-` and `K˗` (U+02D7, a minus sign).

An earlier ticket said that "names are compared as today". Its question was about "Run II", "Run.2" and
other alphabets, and didn't mention these. If it covers them too, README.md's promise is what's wrong.

### For the owner to decide
Each follows the written rules, but could hurt a user.

1. **Two pins that conflict** (open in NOTES.md). Pin `a` (1 ± 1, on X) and `b` (1 ± 2, on X and Y).
   Then `b` is excluded since `a` "is more precise", and nothing says that its pin was overruled. An
   unpinned `c` (20 ± 3, on Y) comes in on `b`'s data, and the band is `discrepant`. Refuse, or say so?
2. **A pin can leave a pinned run's data unused.** In README.md's example, pin both runs, and let
   `combined` replace `run 1`. It supersedes `run 1` and then gives way to `run 2`, which is left
   alone. Should a replacement that gives way still supersede a pinned result?
3. **Rounding gets a total correlation past the refusal.** Take runs of 97 ± 5 and 103 ± 5, and their
   combination, 100.1 ± 3.5, correlated 0.707 with each. The average is `102.5 ± 3.0`, tighter than the
   runs' data allows. Only `--breakdown` shows the weights of 25.5, −12.25 and −12.25. Likewise 10 ± 1
   and 10.15 ± 1.1, correlated 0.99, give `9.58 ± 0.87`, below both. Warn of negative weights?
4. **Imprecise results still hide a disagreement,** beyond README.md's example of it.
   - If only one result is precise, those far outside the cutoff dilute. 10 ± 0.1 and 13 ± 1 are
     `discrepant` (2.99), but `consistent` (1.00) beside eight of 10 ± 100.
   - A common source widens the cutoff. 10 ± 0.1 and 10.4 ± 0.1 beside eight of 10.2 ± 8 are
     `discrepant` (2.83). If all ten carry a source of size 1, they're `consistent` (0.94) with
     nothing named, though a common shift can't explain their differences.
5. **A coefficient that adds nothing still excuses an overlap.** Two results on one data set are
   correlated 0.9, and each is ± 1, but one's is all from a source. They're averaged as independent,
   to ± 0.71. Refuse a coefficient with a result that has no uncertainty of its own?
6. **Data counts twice under other names,** as "Run II" beside "Run 2", or "Run 1+2" beside "Run 1".
   The report never lists the included data sets, so a reviewer can't see the slip there. List them?

## 2027-01-08, at ebbcca5 (a second look at the same code)
One new bug, at the edge of a band. The apostrophe bug above is still there.

### Tried
- The text report's numbers against the JSON's, with the breakdown, on 5,000 submissions in units from
  1e-300 to 1e290, many at an edge of rounding. All matched.
- 6,000 submissions with nearly total correlations, dominant sources, or uncertainties up to 1e20
  apart, against a 150-digit model. The same ones were refused. Uncertainties and weights were right to
  3e-7, and averages to 0.003 of their uncertainty.
- 4,000 random webs of replacements, of which 1,140 had a circle. Their ids resembled fields (`value`,
  `paper`) or needed escapes, and those with no circle were resent with their keys shuffled. Every
  circle was refused, and the nearest replacement was always named.
- Values with as many digits as the best known masses have, and more. Nulls, keys repeated through
  escapes, odd band limits, line breaks and direction marks in an id or the unit, and the command's options.
- The library, on known answers with a growing common source, and on 1,000 results that tie.
- Speed: 500 with a mix of replacements, overlaps and sources (0.1 s), and 3,000 with five private
  sources each (13 s). Beside overlapping pairs, a chain of 1,000 replacements takes 29 s, and 300 that
  each replace all before them take 7 s. No real submission is like those.

### Bug: for very precise values, the unit can choose the band
These have the digits of the proton's mass in u.

    {"policy": {"accepted_statuses": ["published"], "preferences": ["newest"]}, "measurements": [
      {"id": "a", "year": 2020, "status": "published", "value": 1.0072764665789, "uncertainties": [1.2e-11], "data_sets": ["x"]},
      {"id": "b", "year": 2021, "status": "published", "value": 1.0072764665990, "uncertainties": [1.6e-11], "data_sets": ["y"]}]}

- **Right answer:** `strained` (1.01). They differ by 2.01e-11 ± 2e-11, so the factor is exactly 1.005,
  which NOTES.md says rounds up. README.md says that the unit doesn't change how a factor is rounded.
- **What it did:** `consistent` (1.00), with no `Scaled:` line. The same results in µu
  (`1007276.4665789` ± `1.2e-5`, and `1007276.4665990` ± `1.6e-5`) are `strained` (1.01).
- **At the other limit too.** With `b` at 1.0072764666190, it gives `strained` (2.00) for `discrepant` (2.01).
- **How often:** it needs a factor that's halfway, so it's rare. Of 200 such pairs at the proton's
  digits, 135 got the wrong band, and 169 at those of the electron's g/2. None did at the digits of the
  electron's, muon's or proton's mass in MeV.

The message of 894e258 says that halfway is handled for values up to about a billion times their
uncertainty. Neither README.md nor NOTES.md has that limit, and real masses are past it.

### For the owner to decide
Each follows the written rules, or has none, but could hurt a user. The numbers go on from those above.

7. **A replacement silently drops a correlation.** `a` (10 ± 1) and `b` (11 ± 1), on separate data and
   correlated 0.9, are `discrepant` (2.24). Add `a2`, which replaces `a` with the same numbers and data
   but doesn't repeat the coefficient. They're now `consistent` (0.71), and ± 0.97 has become ± 0.71.
   The only hint is that `a2` is named, as `discrepant without it`. Warn of this?
8. **A result stays in with no mention of its erratum.** If the erratum (14 ± 1) is a preprint, or names
   no data set, `a` (10 ± 1) is averaged. The report gives the erratum's reason, but not that it corrects
   an included result. Say so?
9. **`replaces` written the wrong way round is believed.** A 1990 result (10 ± 1) that lists one of 2024
   (14 ± 0.1) supersedes it. Refuse a replacement that's years older than what it replaces?
10. **The band ignores how many results there are.** 6 ± 1 beside forty of 0 ± 1 is `consistent` (0.94),
    with nothing named. Fifty results with χ² 180 for 49 degrees of freedom are only `strained`, while a
    far likelier pair, with χ² 4.2 for 1, is `discrepant`. Show a probability, or the largest pull?
11. **Digits that a float can't hold are dropped without warning.** 429228004229872.97 and
    429228004229873.03, each ± 0.01, are `consistent` (0.00), though 2.97 and 3.03 are `discrepant` (4.24).
    That's an optical clock's precision, far past any mass's. Refuse an uncertainty so small beside its value?
12. **A result near zero can print as `-0.0 ± 1.0`,** as −0.01 ± 1 does. A weight never has that sign,
    nor does a value with an exponent. Drop it here too?
