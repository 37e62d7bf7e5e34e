// A small kiln and its pots, for the other tests.
import json
import ./cars { CheckedPot }
import ./kiln { Kiln }
import ./pots { Positive, Pot, PotId, Weight }

// Thin pots need 10, 10, 20 and 10 seconds at the four positions, and thick ones 30, 30, 20 and 40.
pub const small_kiln_json = `
  {
    "car_weight_kg": 100, "car_floor_cm2": 1000, "max_moisture_percent": 2,
    "recheck_seconds": 60, "gather_seconds": 5, "wall_bands_mm": [15, 30],
    "zones": [
      {"name": "preheat", "positions": 2, "seconds": [10, 30]},
      {"name": "firing", "positions": 1, "seconds": [20, 20]},
      {"name": "cooling", "positions": 1, "seconds": [10, 40]}
    ]
  }
  `

pub fn small_kiln() -> Kiln {
  json.try_decode<Kiln>(small_kiln_json) else panic("the sample is a valid kiln")
}

// Adds `hold_pushes` to the text of a kiln.json.
pub fn with_holds(settings: Str, holds: Str) -> Text {
  settings.trim_end().trim_suffix("}") + ",\"hold_pushes\":{holds}}"
}

pub fn thin(id: PotId, weight_kg: Weight = 10, floor_cm2: Positive = 100) -> Pot {
  Pot { id, weight_kg, floor_cm2, wall_mm: 15 }
}

pub fn thick(id: PotId) -> Pot { Pot { ..thin(id), wall_mm: 16 } }

pub fn dry(pot: Pot) -> CheckedPot { CheckedPot { pot, moisture: 2.0 } }
pub fn damp(pot: Pot) -> CheckedPot { CheckedPot { pot, moisture: 2.1 } }

// The settings of a kiln with two positions, for journals that are written by hand.
pub fn short_kiln_json(car_weight_kg: Int) -> Text {
  "\{\"car_weight_kg\":{car_weight_kg},"
    + `"car_floor_cm2":20000,"max_moisture_percent":2,"recheck_seconds":3600,"gather_seconds":600,`
    + `"wall_bands_mm":[15,40],"zones":[{"name":"fire","positions":2,"seconds":[60,120]}]}`
}

// The same, for a kiln with three bands.
pub fn three_band_kiln_json(holds: Str?) -> Text {
  settings = `{"car_weight_kg":400,"car_floor_cm2":20000,"max_moisture_percent":2,`
    + `"recheck_seconds":3600,"gather_seconds":600,"wall_bands_mm":[15,25,40],"zones":[`
    + `{"name":"warm","positions":1,"seconds":[60,90,120]},`
    + `{"name":"fire","positions":1,"seconds":[30,45,180]}]}`
  if holds is some(list) { with_holds(settings, list) } else { settings }
}
