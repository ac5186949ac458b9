Average: 3686.10 ± 0.10 MeV
Scaled: 3686.10 ± 0.21 MeV
Agreement: discrepant (scale factor 2.12, χ² 17.95 for 4 degrees of freedom)

Included (5)
  a
  b
  c
  d
  e

Excluded (0)

Removing one would change the band (2)
  b: strained without it (scale factor 1.99)
  d: strained without it (scale factor 1.15)

Weights (5)
  a: 0.148
  b: 0.103
  c: 0.411
  d: 0.302
  e: 0.037

Uncertainty by source (2)
  beam energy: 0.100 MeV (5 results)
  unshared: 0.004 MeV
