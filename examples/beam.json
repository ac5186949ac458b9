{
  "unit": "MeV",
  "policy": { "accepted_statuses": ["published"], "preferences": ["smallest_uncertainty"] },
  "measurements": [
    { "id": "a", "year": 2020, "status": "published", "data_sets": ["data a"],
      "value": 3686.10, "uncertainties": [0.010], "shared_uncertainties": { "beam energy": 0.1 } },
    { "id": "b", "year": 2020, "status": "published", "data_sets": ["data b"],
      "value": 3686.13, "uncertainties": [0.012], "shared_uncertainties": { "beam energy": 0.1 } },
    { "id": "c", "year": 2020, "status": "published", "data_sets": ["data c"],
      "value": 3686.11, "uncertainties": [0.006], "shared_uncertainties": { "beam energy": 0.1 } },
    { "id": "d", "year": 2020, "status": "published", "data_sets": ["data d"],
      "value": 3686.08, "uncertainties": [0.007], "shared_uncertainties": { "beam energy": 0.1 } },
    { "id": "e", "year": 2020, "status": "published", "data_sets": ["data e"],
      "value": 3686.12, "uncertainties": [0.020], "shared_uncertainties": { "beam energy": 0.1 } }
  ]
}
