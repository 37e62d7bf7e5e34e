// What a car may carry, and how one is filled.
import ./kiln { Kiln }
import ./pots { Kilograms, Percent, Pot, PotId }

// A pot with its latest moisture reading, which may or may not be a pass.
pub data CheckedPot { pot: Pot, moisture: Percent }

pub data Car { load: List<CheckedPot> = [] }

pub fn Car.is_empty(self) -> Bool { @load.is_empty() }
pub fn Car.ids(self) -> List<PotId> { @load.map(item => item.pot.id) }

// What has to be true of a car before it enters the kiln.
pub spec fn is_safe(kiln: Kiln, load: [CheckedPot]) -> Bool {
  load.sum(item => item.pot.weight_kg.units) <= kiln.car_weight_kg.units
    and load.sum(item => item.pot.floor_cm2) <= kiln.car_floor_cm2
    and every item in load {
      item.moisture <= kiln.max_moisture_percent and kiln.band(item.pot) is not none
    }
}

// Whether each pot on the car was offered, and is listed only once if the offer has no repeats.
spec fn is_drawn_from(load: [CheckedPot], offered: [CheckedPot]) -> Bool {
  every item in load { offered.has(item) }
    and if offered.all_distinct(item => item.pot.id) { load.all_distinct(item => item.pot.id) }
}

// Goes through the pots in order, and takes each one that's dry and still fits.
pub fn fill(kiln: Kiln, offered: [CheckedPot]) -> Car {
  claim is_safe(kiln, result.load)
  claim result.is_empty() == not offered.any(item => is_safe(kiln, [item]))
  claim if offered.first_where(item => is_safe(kiln, [item])) is some(first) {
    result.load.first() == first
  }

  claim is_drawn_from(result.load, offered)

  // A pot is only left behind if the car couldn't safely take it too.
  claim every item in offered {
    result.load.has(item) or not is_safe(kiln, result.load + [item])
  }

  claim if is_safe(kiln, offered) {
    identical(result.load, offered)
  } else {
    result.load.size < offered.size
  }

  var load = List<CheckedPot>()
  var weight_left: Kilograms = kiln.car_weight_kg, floor_left: Int = kiln.car_floor_cm2
  for at, item in offered {
    invariant weight_left.units
      == kiln.car_weight_kg.units - load.sum(each => each.pot.weight_kg.units)
    invariant floor_left == kiln.car_floor_cm2 - load.sum(each => each.pot.floor_cm2)
    invariant is_drawn_from(load, offered[..at])
    invariant load.first() == offered[..at].first_where(each => is_safe(kiln, [each]))
    invariant every seen in offered[..at] {
      load.has(seen)
        or not is_safe(kiln, [seen])
        or seen.pot.weight_kg > weight_left
        or seen.pot.floor_cm2 > floor_left
    }

    pot = item.pot
    has_room = pot.weight_kg <= weight_left and pot.floor_cm2 <= floor_left
    if has_room and is_ready(kiln, pot, item.moisture) {
      weight_left -= pot.weight_kg
      floor_left -= pot.floor_cm2
      load.push(item)
    }
  }

  Car { load }
}

// Whether a pot with this reading, or with none yet, may go into the kiln.
pub fn is_ready(kiln: Kiln, pot: Pot, reading: Percent?) -> Bool {
  claim result == (reading is some(moisture) and is_safe(kiln, [CheckedPot { pot, moisture }]))

  reading is some(moisture) and kiln.passes(moisture) and kiln.misfit(pot) is none
}
