{
  "unit": "MeV",
  "policy": { "accepted_statuses": ["published"], "preferences": ["smallest_uncertainty"] },
  "measurements": [
    { "id": "Alder", "year": 2019, "status": "published",
      "value": 782.1, "uncertainties": [0.3, 0.4], "data_sets": ["Alder run 1"] },
    { "id": "Birch early", "year": 2020, "status": "published",
      "value": 782.9, "uncertainties": [0.8], "data_sets": ["Birch run 1"] },
    { "id": "Birch full", "year": 2022, "status": "published",
      "value": 782.4, "uncertainties": [0.4], "data_sets": ["Birch run 1", "Birch run 2"] },
    { "id": "Cedar", "year": 2023, "status": "published",
      "value": 783.5, "uncertainties": [0.6], "data_sets": ["Cedar scan"] }
  ]
}
