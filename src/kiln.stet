// The kiln as kiln.json describes it, and what it asks of a pot.
import json { Json }
import time
import ./pots { Percent, Positive, Pot, Weight }

pub type Wait = time.Seconds where it >= 0s, "can't be negative"
pub type Interval = time.Seconds where it > 0s, "must be more than 0"
pub type Positions = Int where 1 <= it <= 1000
pub type Hold = Int where it >= 0, "can't be negative"

// A stretch of the tunnel. `seconds` has a time for each band, which a pot of that band has to
// spend at each of the zone's positions.
pub data Zone { name: Text, positions: Positions, seconds: List<Wait> }

// Pots are sorted into bands by their walls. `wall_bands_mm` has the thickest wall of each band.
pub data Kiln {
  car_weight_kg: Weight,
  car_floor_cm2: Positive,
  max_moisture_percent: Percent,
  recheck_seconds: Interval,  // how long a damp pot dries before its next check
  gather_seconds: Wait,       // how long an empty kiln waits for more pots to join the first
  wall_bands_mm: List<Positive>,
  zones: List<Zone>,
  hold_pushes: List<Hold>? = none,  // how many pushes each band's pots wait for a campaign
}
  where not zones.is_empty(), "there has to be a zone",
    is_rising(wall_bands_mm), "wall_bands_mm has to list one or more walls, thinnest first",
    zones.all(zone => zone.seconds.size == wall_bands_mm.size),
    "each zone's seconds has to list a time for each of wall_bands_mm",
    hold_pushes is none or hold_pushes?.size == wall_bands_mm.size,
    "hold_pushes has to list a number for each of wall_bands_mm"

pub Kiln is Json { null_is_none = false }

fn is_rising(walls: [Positive]) -> Bool {
  not walls.is_empty() and every i in 1..walls.size { walls[i - 1] < walls[i] }
}

// Why a pot can't be fired under these settings.
pub table Misfit | text: LogLine {
  too_heavy      | "it's too heavy for a car"
  too_wide       | "it's too wide for a car"
  too_thick      | "its wall is thicker than any band"
}

// Returns the thinnest band that covers the pot's wall.
pub fn Kiln.band(self, pot: Pot) -> Size? {
  claim (result is none) == every thickest in @wall_bands_mm { pot.wall_mm > thickest }
  claim if result is some(band) {
    band < @wall_bands_mm.size
      and pot.wall_mm <= @wall_bands_mm[band]
      and every thinner in 0..band { pot.wall_mm > @wall_bands_mm[thinner] }
  }

  @wall_bands_mm.find_where(thickest => pot.wall_mm <= thickest)
}

pub fn Kiln.misfit(self, pot: Pot) -> Misfit? {
  claim match result {
    some(:too_heavy) => pot.weight_kg > @car_weight_kg
    some(:too_wide) => pot.floor_cm2 > @car_floor_cm2
    some(:too_thick) => @band(pot) is none
    none =>
      pot.weight_kg <= @car_weight_kg and pot.floor_cm2 <= @car_floor_cm2 and @band(pot) is not none
  }

  if pot.weight_kg > @car_weight_kg { return :too_heavy }
  if pot.floor_cm2 > @car_floor_cm2 { return :too_wide }
  if @band(pot) is none { return :too_thick }
  none
}

pub fn Kiln.passes(self, moisture: Percent) -> Bool { moisture <= @max_moisture_percent }

pub fn Kiln.hold(self, band: Size) -> Hold {
  require band < @wall_bands_mm.size

  if @hold_pushes is some(holds) { holds[band] } else { 0 }
}

// Whether these settings are the same, apart from their holds, which don't affect a loaded pot.
pub fn Kiln.fires_like(self, other: Kiln) -> Bool {
  claim result
    == (@car_weight_kg == other.car_weight_kg
      and @car_floor_cm2 == other.car_floor_cm2
      and @max_moisture_percent == other.max_moisture_percent
      and @recheck_seconds == other.recheck_seconds
      and @gather_seconds == other.gather_seconds
      and @wall_bands_mm == other.wall_bands_mm
      and @zones == other.zones)

  Kiln { ..self, hold_pushes: none } == Kiln { ..other, hold_pushes: none }
}

spec fn length(zones: [Zone]) -> Int { zones.sum(zone => zone.positions) }

// Whether each zone has all of its positions, just after those of the zones before it.
pub spec fn Kiln.is_laid_out_as(self, layout: [Zone]) -> Bool {
  layout.size == length(@zones) and every index, zone in @zones {
    every position, laid in layout {
      if 0 <= position - length(@zones[..index]) < zone.positions { laid == zone }
    }
  }
}

// Returns the zone of each position, from the entrance to the exit.
pub fn Kiln.layout(self) -> List<Zone> {
  claim @is_laid_out_as(result)
  claim every zone in result { @zones.has(zone) }

  var layout = List<Zone>()
  for zone in @zones { layout.grow_by(zone.positions, zone) }
  layout
}
