{
  "car_weight_kg": 400,
  "car_floor_cm2": 20000,
  "max_moisture_percent": 2,
  "recheck_seconds": 2,
  "gather_seconds": 2,
  "wall_bands_mm": [15, 25, 40],
  "zones": [
    {"name": "preheat", "positions": 2, "seconds": [0.5, 1, 1.5]},
    {"name": "firing", "positions": 1, "seconds": [1, 1, 1]},
    {"name": "cooling", "positions": 2, "seconds": [0.5, 0.75, 1]}
  ]
}
