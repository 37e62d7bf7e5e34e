// The kilns and pots that the scenarios generate.
import ../plant { RealKiln, RealPot, RealZone }

pub type UpTo3 = Int where 1 <= it <= 3
pub type Tenths = Int where 1 <= it <= 10
pub type HalfSeconds = Int where 0 <= it <= 20
pub type ShortHold = Int where 0 <= it <= 8
pub data DrawnZone { positions: UpTo3, half_seconds: [HalfSeconds; 3] }
pub data DrawnKiln { bands: UpTo3, first: DrawnZone, more: List<DrawnZone> } where more.size <= 3
pub data DrawnPot { weight: Tenths, floor: Tenths, band: UpTo3, is_at_limit: Bool, is_damp: Bool }

// The kiln has 1 to 12 positions, and a thin band may well need longer than a thick one.
pub fn DrawnKiln.kiln(self) -> RealKiln {
  RealKiln {
    kg: 50,
    cm2: 2000,
    walls_mm: List.filled_by(@bands, band => 10 * (band + 1)),
    zones: ([@first] + @more).map(zone => RealZone {
      positions: zone.positions,
      needs: zone.half_seconds[..@bands].map(halves => 500ms * halves),
    }),
  }
}

// The pot fits the kiln, and has the thickest or the thinnest wall of its band.
pub fn DrawnPot.pot(self, kiln: RealKiln) -> RealPot {
  band = (@band - 1) % kiln.walls_mm.size
  thinnest = if band == 0 { 1 } else { kiln.walls_mm[band - 1] + 1 }
  RealPot {
    kg: kiln.kg * @weight / 10,
    cm2: kiln.cm2 * @floor / 10,
    wall_mm: if @is_at_limit { kiln.walls_mm[band] } else { thinnest },
    damp_checks: Int(@is_damp),
  }
}
