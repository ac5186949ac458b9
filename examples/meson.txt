Average: 782.54 ± 0.28 MeV
Scaled: 782.54 ± 0.36 MeV
Agreement: strained (scale factor 1.31, χ² 3.46 for 2 degrees of freedom)

Included (3)
  Alder
  Birch full
  Cedar

Excluded (1)
  Birch early: shares 'Birch run 1' with Birch full, which is more precise (no correlation supplied)

Removing one would change the band (1)
  Cedar: consistent without it (scale factor 0.47)
