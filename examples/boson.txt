Average: 80.4122 ± 0.0077 GeV
Scaled: 80.412 ± 0.019 GeV
Agreement: discrepant (scale factor 2.40, χ² 17.33 for 3 degrees of freedom)

Included (4)
  Alder 2022
  Birch electrons
  Birch muons
  Cedar lepton fit

Excluded (3)
  Alder 2012: superseded by Alder 2022
  Cedar recoil fit: shares 'Cedar 2016' with Cedar lepton fit, which is more precise (no correlation supplied)
  Dogwood 2024: the policy doesn't accept the status 'preprint'

Removing one would change the band (1)
  Alder 2022: consistent without it (scale factor 0.64); lets in Alder 2012
