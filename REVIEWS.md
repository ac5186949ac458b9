# Reviews

## 2027-01-08, at ae1e8ce (after pinned results)
One bug, in how names are compared. None was found in pinning or in the arithmetic.

### Tried
- 8,000 random submissions with pins, ties, replacements, correlations and sources, in units from
  1e-200 to 1e150, against a separate 50-digit model. Every reason, refusal, average, band, breakdown
  and named result matched. Reordering the measurements or the pins, or repeating pins, changed none.
- Pins that conflict, or are superseded, unknown, blank or of the wrong type. Repeated JSON keys, extreme
  numbers, control characters, and 29 pairs of look-alike names.
- Input that's empty, cut short, doubled, in another encoding, behind a link, or the command's own
  output. A full disk. README.md's library example, with and without a pin.
- Large submissions with pins: 3,000 independent, chained or on one data set (about 1 s at most), 100
  with 1,000 data sets each (1 to 1.4 s), and 2,000 that each overlap the next (9 to 13 s).

### Bug: a typographic apostrophe hides an overlap or a shared source
The first name has a typed apostrophe (U+0027), and the second a curly one (U+2019), as in pasted text.

    {"policy": {"accepted_statuses": ["published"], "preferences": ["newest"]}, "measurements": [
      {"id": "a", "year": 2020, "status": "published", "value": 10, "uncertainties": [1], "data_sets": ["ψ' scan"]},
      {"id": "b", "year": 2021, "status": "published", "value": 11, "uncertainties": [1], "data_sets": ["ψ’ scan"]}]}

- **Right answer:** a refusal for two spellings. README.md promises one for names that differ only in
  "typographic forms", and SPEC.md forbids counting a data set twice.
- **What it did:** it exits with 0, includes both, and gives `10.50 ± 0.71` with no warning. With one
  spelling, `a` is excluded and the average is `11.0 ± 1.0`.
- **With sources, the band is wrong too.** Take 10 ± 0.1 with `{"ψ' mass": 1}`, and 11 ± 0.1 with
  `{"ψ’ mass": 1}`, on separate data. They're `consistent` (0.70), but `discrepant` (7.07) with one spelling.
- These pairs get through as well: `'` and the prime `′` (U+2032), straight and curly double quotes,
  `D*` and `D∗` (U+2217), `J/ψ` and `J∕ψ` (U+2215), and `K-` and `K˗` (U+02D7, a minus sign).

An earlier ticket said that "names are compared as today". Its question was about "Run II", "Run.2" and
other alphabets, and didn't mention these. If it covers them too, README.md's promise is what's wrong.

### For the owner to decide
Each follows the written rules, but could hurt a user.

1. **Two pins that conflict** (open in NOTES.md). Pin `a` (1 ± 1, on X) and `b` (1 ± 2, on X and Y).
   Then `b` is excluded since `a` "is more precise", and nothing says that its pin was overruled. An
   unpinned `c` (20 ± 3, on Y) comes in on `b`'s data, and the band is `discrepant`. Refuse, or say so?
2. **A pin can leave a pinned run's data unused.** In README.md's example, pin both runs, and let
   `combined` replace `run 1`. It supersedes `run 1` and then gives way to `run 2`, which is left
   alone. Should a replacement that gives way still supersede a pinned result?
3. **Rounding gets a total correlation past the refusal.** Take runs of 97 ± 5 and 103 ± 5, and their
   combination, 100.1 ± 3.5, correlated 0.707 with each. The average is `102.5 ± 3.0`, tighter than the
   runs' data allows. Only `--breakdown` shows the weights of 25.5, −12.25 and −12.25. Likewise 10 ± 1
   and 10.15 ± 1.1, correlated 0.99, give `9.58 ± 0.87`, below both. Warn of negative weights?
4. **Imprecise results still hide a disagreement,** beyond README.md's example of it.
   - If only one result is precise, those far outside the cutoff dilute. 10 ± 0.1 and 13 ± 1 are
     `discrepant` (2.99), but `consistent` (1.00) beside eight of 10 ± 100.
   - A common source widens the cutoff. 10 ± 0.1 and 10.4 ± 0.1 beside eight of 10.2 ± 8 are
     `discrepant` (2.83). If all ten carry a source of size 1, they're `consistent` (0.94) with
     nothing named, though a common shift can't explain their differences.
5. **A coefficient that adds nothing still excuses an overlap.** Two results on one data set are
   correlated 0.9, and each is ± 1, but one's is all from a source. They're averaged as independent,
   to ± 0.71. Refuse a coefficient with a result that has no uncertainty of its own?
6. **Data counts twice under other names,** as "Run II" beside "Run 2", or "Run 1+2" beside "Run 1".
   The report never lists the included data sets, so a reviewer can't see the slip there. List them?
