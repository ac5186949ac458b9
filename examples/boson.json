{
  "unit": "GeV",
  "policy": {
    "accepted_statuses": ["published", "accepted"],
    "accepted_assumptions": ["standard width"],
    "preferences": ["smallest_uncertainty", "newest"]
  },
  "measurements": [
    { "id": "Alder 2012", "year": 2012, "status": "published",
      "value": 80.387, "uncertainties": [0.012, 0.015], "data_sets": ["Alder run 1"] },
    { "id": "Alder 2022", "year": 2022, "status": "published",
      "value": 80.433, "uncertainties": [0.006, 0.007], "data_sets": ["Alder run 1", "Alder run 2"],
      "replaces": ["Alder 2012"] },
    { "id": "Birch electrons", "year": 2018, "status": "published",
      "value": 80.370, "uncertainties": [0.007, 0.018], "data_sets": ["Birch 7 TeV"],
      "assumptions": ["standard width"] },
    { "id": "Birch muons", "year": 2019, "status": "published",
      "value": 80.362, "uncertainties": [0.009, 0.016], "data_sets": ["Birch 7 TeV"],
      "correlations": { "Birch electrons": 0.4 } },
    { "id": "Cedar lepton fit", "year": 2021, "status": "published",
      "value": 80.354, "uncertainties": [0.023, 0.022], "data_sets": ["Cedar 2016"] },
    { "id": "Cedar recoil fit", "year": 2023, "status": "accepted",
      "value": 80.341, "uncertainties": [0.030, 0.025], "data_sets": ["Cedar 2016"] },
    { "id": "Dogwood 2024", "year": 2024, "status": "preprint",
      "value": 80.360, "uncertainties": [0.010], "data_sets": ["Dogwood 13 TeV"] }
  ]
}
