// All that the worker knows: the tunnel and the waiting pots. Only an event changes it.
part works/events, works/next_car, proofs/works

import json { Json }
import ./cars { CheckedPot }
import ./kiln { Kiln, Misfit, Wait }
import ./pots { Percent, Pot, PotId }
import ./tunnel { Tunnel }

// The settings needn't fit a waiting pot. `arrival` tells it from an earlier one with the same id.
pub data WaitingPot {
  pot: Pot,
  arrival: Int,
  earlier_orders: Int,  // how many pushes had been ordered when it arrived
  moisture: Percent? = none,
}

// A request for a reading, which is only good for the pot that it was made for.
pub data Check { pot: PotId, arrival: Int }

// A campaign's pots are those of its band that were among the first `arrivals` to arrive.
data Campaign { band: Size, arrivals: Int }

pub type Works {
  pub readonly tunnel: Tunnel,
  pub readonly waiting: Map<PotId, WaitingPot> = Map(),  // in order of arrival
  pub readonly rushed: Set<PotId> = Set(),               // in the order that they were rushed
  pub readonly loaded: Set<PotId> = Set(),               // every pot that has ever gone on a car
  pub readonly arrivals: Int = 0,
  campaign: Campaign? = none,
}
  // A pot that has been loaded can't be loaded again.
  claim every id, _ in @waiting { not @loaded.has(id) }
  claim every id, waiting in @waiting { waiting.pot.id == id and waiting.arrival < @arrivals }
  claim every _, waiting in @waiting { 0 <= waiting.earlier_orders <= @tunnel.orders() }
  claim is_oldest_first(@waiting.values())
  claim every id in @rushed { @waiting.has(id) }
  claim if @campaign is some(campaign) {
    campaign.arrivals <= @arrivals
      and campaign.band < @tunnel.kiln.wall_bands_mm.size
      and @tunnel.kiln.hold(campaign.band) > 0
  }
  claim every method {
    every id in old @loaded { @loaded.has(id) }
  }

spec fn is_oldest_first(line: [WaitingPot]) -> Bool {
  every i, earlier in line {
    every j, later in line {
      if i < j {
        earlier.arrival < later.arrival and earlier.earlier_orders <= later.earlier_orders
      }
    }
  }
}

pub fn Works.new(kiln: Kiln) -> Works { Works { tunnel: Tunnel(kiln) } }

pub fn Works.knows(self, id: PotId) -> Bool { @waiting.has(id) or @loaded.has(id) }

pub fn Works.check_for(self, id: PotId) -> Check {
  Check { pot: id, arrival: @waiting[id].arrival }
}

// Whether the pot that this check was made for is still waiting.
pub fn Works.wants(self, check: Check) -> Bool { @waiting.get(check.pot)?.arrival == check.arrival }

// Whether any pot is ready, even one that's held.
pub fn Works.has_ready_pot(self) -> Bool {
  claim result == @waiting.values().any(each => @is_ready(each))

  @oldest_ready(_ => true) is not none
}

// With none in the tunnel and none ready, the kiln rests.
pub fn Works.has_pots_to_fire(self) -> Bool { not @tunnel.is_empty() or @has_ready_pot() }

fn Works.oldest_ready(self, is_wanted: fn(WaitingPot) -> Bool) -> Pot? {
  claim result == @waiting.values().first_where(each => @is_ready(each) and is_wanted(each))?.pot

  for _, each in @waiting {
    if cars.is_ready(@tunnel.kiln, each.pot, each.moisture) and is_wanted(each) { return each.pot }
  }

  none
}

spec fn Works.is_ready(self, waiting: WaitingPot) -> Bool {
  waiting.moisture is some(moisture)
    and cars.is_safe(@tunnel.kiln, [CheckedPot { pot: waiting.pot, moisture }])
}

// Whether these are different waiting pots, which all have a pass and fit on one car.
spec fn Works.is_fit_to_load(self, ids: [PotId]) -> Bool {
  ids.all_distinct(id => id)
    and @is_load_of(ids, @with_readings(ids))
    and cars.is_safe(@tunnel.kiln, @with_readings(ids))
}

// Whether this pot is waiting, and this is its latest reading.
spec fn Works.is_waiting_as(self, item: CheckedPot) -> Bool {
  @waiting.get(item.pot.id) is some(waiting)
    and waiting.pot == item.pot
    and waiting.moisture == item.moisture
}

// Whether the load is just these waiting pots, each with its latest reading.
spec fn Works.is_load_of(self, ids: [PotId], load: [CheckedPot]) -> Bool {
  load.size == ids.size
    and every at, item in load { item.pot.id == ids[at] and @is_waiting_as(item) }
}

// Returns those of these pots that are waiting and have a reading.
spec fn Works.with_readings(self, ids: [PotId]) -> [CheckedPot] {
  ids.filter_map(id => {
    waiting = try @waiting.get(id)
    CheckedPot { pot: waiting.pot, moisture: try waiting.moisture }
  })
}
