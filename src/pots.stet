// A pot, as the drying room describes it.
import json { Json }

const id_characters = ascii_set_where(c => c is 'a'..='z' | 'A'..='Z' | '0'..='9' | '-' | '_')

// An id also names the pot's ticket, so it has to be a plain file name.
pub type PotId = Text
  where 1 <= it.size <= 200 and it.bytes.all(c => id_characters.has(c)),
    "must be 1 to 200 letters, digits, - or _"

pub type Kilograms = Decimal(3)
pub type Weight = Kilograms where it > 0, "must be more than 0"
pub type Positive = Int where it > 0, "must be more than 0"
pub type Percent = F64 where 0.0 <= it <= 100.0, "must be 0 to 100"

// `floor_cm2` is the floor that the pot takes up on a car, with the gap around it.
pub data Pot { id: PotId, weight_kg: Weight, floor_cm2: Positive, wall_mm: Positive }

pub Pot is Json
