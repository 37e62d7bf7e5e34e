// All that the worker knows, and the events that change it. The journal is a list of these events,
// so a running worker and one that's reading its journal back go through the same checks.
import json { Json }
import ./cars { CheckedPot }
import ./kiln { Kiln, Misfit, Wait }
import ./pots { Percent, Pot, PotId }
import ./tunnel { Tunnel }

pub type Event =
  | started(Kiln)
  | arrived(Pot)
  | turned_away(TurnedAway)
  | checked(Reading)
  | push_ordered(PushOrdered)
  | pushed

pub data TurnedAway { pot: PotId, reason: Misfit }
pub data Reading { pot: PotId, moisture_percent: Percent }
pub data PushOrdered { pots: List<PotId>, stood_seconds: Wait }

pub Event is Json { tag = :member("type") }

pub data WaitingPot { pot: Pot, moisture: Percent? = none }

pub type Works {
  pub readonly tunnel: Tunnel,
  pub readonly waiting: Map<PotId, WaitingPot> = Map(),  // in order of arrival
  pub readonly loaded: Set<PotId> = Set(),               // every pot that has ever gone on a car
}
  // A pot that has been loaded can't be loaded again.
  claim every id, _ in @waiting { not @loaded.has(id) }

pub type Mismatch = id_in_use | not_waiting | loaded_twice | wrong_reason

pub fn Works.new(kiln: Kiln) -> Works { Works { tunnel: Tunnel(kiln) } }

pub fn Works.knows(self, id: PotId) -> Bool { @waiting.has(id) or @loaded.has(id) }

// Returns the pots that should go on the next car.
pub fn Works.next_load(self) -> List<PotId> {
  checked =
    @waiting.filter_map((_, each) => CheckedPot { pot: each.pot, moisture: try each.moisture })
  cars.next_car(@tunnel.kiln, checked).ids()
}

// Fails if the event would break a rule.
pub fn Works.apply(edit self, event: Event) {
  match event {
    :started(kiln) => @start(kiln)
    :arrived(pot) => {
      if @knows(pot.id) { fail Mismatch.id_in_use }
      @waiting[pot.id] = WaitingPot { pot }
    }
    :turned_away(away) => {
      waiting = @waiting.get(away.pot) else fail Mismatch.not_waiting
      if @tunnel.kiln.misfit(waiting.pot) != away.reason { fail Mismatch.wrong_reason }
      @waiting.retain((id, _) => id != away.pot)
    }
    :checked(reading) => {
      edit waiting = @waiting.get(reading.pot) else fail Mismatch.not_waiting
      waiting.moisture = reading.moisture_percent
    }
    :push_ordered(push) => @order_push(push)
    :pushed => _ = @tunnel.confirm_push()
  }
}

// The worker may have been stopped for weeks, so the waiting pots have to be checked again.
fn Works.start(edit self, kiln: Kiln) {
  if kiln != @tunnel.kiln { @tunnel.change_kiln(kiln) }
  for _, edit waiting in @waiting { waiting.moisture = none }
}

fn Works.order_push(edit self, push: PushOrdered) {
  var load = List<CheckedPot>(), ids = Set<PotId>()
  for id in push.pots {
    waiting = @waiting.get(id) else fail Mismatch.not_waiting
    moisture = waiting.moisture else fail tunnel.Refusal.unsafe_car
    if not ids.add(id) { fail Mismatch.loaded_twice }
    load.push(CheckedPot { pot: waiting.pot, moisture })
  }

  @tunnel.order_push(load, push.stood_seconds)
  @waiting.retain((id, _) => not ids.has(id))
  @loaded.add_all(ids)
}
