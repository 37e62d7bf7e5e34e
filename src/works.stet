// All that the worker knows, and the events that change it. The journal is a list of these events,
// so a running worker and one that's reading its journal back go through the same checks.
part proofs/works

import json { Json }
import ./cars { CheckedPot }
import ./kiln { Kiln, Misfit, Wait }
import ./pots { Percent, Pot, PotId }
import ./tunnel { Tunnel }

pub type Event =
  | started(Kiln)
  | arrived(Pot)
  | turned_away(TurnedAway)  // only in old journals
  | checked(Reading)
  | push_ordered(PushOrdered)
  | pushed
  | withdrawn(Withdrawn)
  | rushed(Rushed)

pub data TurnedAway { pot: PotId, reason: Misfit }
pub data Withdrawn { pot: PotId }
pub data Rushed { pot: PotId }
pub data Reading { pot: PotId, moisture_percent: Percent }
pub data PushOrdered { pots: List<PotId>, stood_seconds: Wait }

pub Event is Json { tag = :member("type") }

// The settings needn't fit a waiting pot. `arrival` tells it from an earlier one with the same id.
pub data WaitingPot {
  pot: Pot,
  arrival: Int,
  earlier_orders: Int,  // how many pushes had been ordered when it arrived
  moisture: Percent? = none,
}

// A request for a reading, which is only good for the pot that it was made for.
pub data Check { pot: PotId, arrival: Int }

// A campaign's pots are those of its band that were among the first `arrivals` to arrive.
data Campaign { band: Size, arrivals: Int }

pub type Works {
  pub readonly tunnel: Tunnel,
  pub readonly waiting: Map<PotId, WaitingPot> = Map(),  // in order of arrival
  pub readonly rushed: Set<PotId> = Set(),               // in the order that they were rushed
  pub readonly loaded: Set<PotId> = Set(),               // every pot that has ever gone on a car
  pub readonly arrivals: Int = 0,
  campaign: Campaign? = none,
}
  // A pot that has been loaded can't be loaded again.
  claim every id, _ in @waiting { not @loaded.has(id) }
  claim every id, waiting in @waiting { waiting.pot.id == id and waiting.arrival < @arrivals }
  claim every _, waiting in @waiting { 0 <= waiting.earlier_orders <= @tunnel.orders() }
  claim is_oldest_first(@waiting.values())
  claim every id in @rushed { @waiting.has(id) }
  claim if @campaign is some(campaign) {
    campaign.arrivals <= @arrivals
      and campaign.band < @tunnel.kiln.wall_bands_mm.size
      and @tunnel.kiln.hold(campaign.band) > 0
  }
  claim every method {
    every id in old @loaded { @loaded.has(id) }
  }

spec fn is_oldest_first(line: [WaitingPot]) -> Bool {
  every i, earlier in line {
    every j, later in line {
      if i < j {
        earlier.arrival < later.arrival and earlier.earlier_orders <= later.earlier_orders
      }
    }
  }
}

pub type Mismatch = id_in_use | not_waiting | loaded_twice | rushed_twice | wrong_reason

pub fn Works.new(kiln: Kiln) -> Works { Works { tunnel: Tunnel(kiln) } }

pub fn Works.knows(self, id: PotId) -> Bool { @waiting.has(id) or @loaded.has(id) }

pub fn Works.check_for(self, id: PotId) -> Check {
  Check { pot: id, arrival: @waiting[id].arrival }
}

// Whether the pot that this check was made for is still waiting.
pub fn Works.wants(self, check: Check) -> Bool { @waiting.get(check.pot)?.arrival == check.arrival }

// Returns the pots that should go on the next car.
pub fn Works.next_load(self) -> List<PotId> {
  // Once the train has had its time, a push of these pots is never refused.
  claim @is_fit_to_load(result)

  // The leader is never passed over, and without one the car is empty.
  claim if @leader() is some(leader) { result.first() == leader.id } else { result.is_empty() }

  // No campaign, hold or older pot keeps a ready rushed pot from leading.
  claim @is_led_by_rush(result) == @has_ready_rush()

  // With no holds and no ready rushed pot, the car has the dry pot that has waited longest.
  claim if @tunnel.kiln.hold_pushes is none
      and not @has_ready_rush()
      and @waiting.values().first_where(each => @is_ready(each)) is some(oldest) {
    result.has(oldest.pot.id)
  }

  // Holding strands no pot. While one is ready and due, or the tunnel is empty, the car has a pot.
  claim every _, each in @waiting {
    if @is_ready(each) and (@has_waited(each) or @tunnel.is_empty()) { not result.is_empty() }
  }

  // Nor does a campaign start for a later arrival: the car is led by a rushed pot, which starts
  // none, or it carries on a campaign, or it has a pot as old.
  claim every _, due in @waiting {
    if @is_ready(due) and @has_waited(due) and not @is_led_by_rush(result) {
      any id, each in @waiting {
        result.has(id) and (@is_in_campaign(each) or each.arrival <= due.arrival)
      }
    }
  }

  // So fill's claims hold here too: the car has one band, and all of it that fits.
  claim if @leader() is some(leader) {
    result == cars.fill(@tunnel.kiln, @offer_for(leader)).load.map(item => item.pot.id)
  }

  leader = @leader() else return []
  car = cars.fill(@tunnel.kiln, @offer_for(leader))
  ids = car.ids()
  proof readings_match(self, ids, car.load)
  proof safe_load_is_fit(self, ids, car.load)
  ids
}

// Whether any pot is ready, even one that's held.
pub fn Works.has_ready_pot(self) -> Bool {
  claim result == @waiting.values().any(each => @is_ready(each))

  @oldest_ready(_ => true) is not none
}

// Returns the pot that decides the next car's band.
fn Works.leader(self) -> Pot? {
  claim result == (@first_rushed() else @usual_leader())

  // No pot of its band is ready and ahead of it, so it's the first onto the car.
  claim if result is some(pot) { @first_like(pot) == pot }

  if @first_rushed() is some(pot) { return pot }

  pot = try @usual_leader()
  proof oldest_is_first(self, pot)
  pot
}

// Returns the leader of a car for which no rushed pot is ready.
fn Works.usual_leader(self) -> Pot? {
  spec line = @waiting.values()
  spec in_campaign = line.first_where(each => @is_ready(each) and @is_in_campaign(each))
  spec due = line.first_where(each => @is_ready(each) and @has_waited(each))
  spec oldest = line.first_where(each => @is_ready(each))
  claim result == (in_campaign else due else if @tunnel.is_empty() { oldest } else { none })?.pot

  // It carries on a campaign, or arrived no later than any ready pot that's due.
  claim every _, other in @waiting {
    if @is_ready(other) and @has_waited(other) {
      result is some(pot)
        and @waiting.get(pot.id) is some(each)
        and (@is_in_campaign(each) or each.arrival <= other.arrival)
    }
  }

  // No older pot of its band is ready.
  claim if result is some(pot) {
    line.first_where(each => @is_ready_like(each, pot))?.pot == pot
  }

  if @oldest_ready(each => @is_in_campaign(each)) is some(pot) { return pot }
  if @oldest_ready(each => @is_due(each)) is some(pot) { return pot }
  if @tunnel.is_empty() { @oldest_ready(_ => true) } else { none }
}

// A rushed pot that isn't ready keeps its rush, and holds up no other.
fn Works.first_rushed(self) -> Pot? {
  claim result
    == @rushed.keys().first_where(id => @is_ready(@waiting[id])).map(id => @waiting[id].pot)
  claim (result is not none) == @has_ready_rush()
  claim if result is some(pot) { @first_rushed_like(pot) == pot }

  for id in @rushed {
    if @may_go_in(@waiting[id]) { return @waiting[id].pot }
  }

  none
}

fn Works.oldest_ready(self, is_wanted: fn(WaitingPot) -> Bool) -> Pot? {
  claim result == @waiting.values().first_where(each => @is_ready(each) and is_wanted(each))?.pot

  for _, each in @waiting {
    if @may_go_in(each) and is_wanted(each) { return each.pot }
  }

  none
}

fn Works.may_go_in(self, waiting: WaitingPot) -> Bool {
  claim result == @is_ready(waiting)

  kiln = @tunnel.kiln
  waiting.moisture is some(moisture) and kiln.passes(moisture) and kiln.misfit(waiting.pot) is none
}

fn Works.is_due(self, waiting: WaitingPot) -> Bool {
  @tunnel.kiln.band(waiting.pot) is some(band)
    and @tunnel.orders() - waiting.earlier_orders >= @tunnel.kiln.hold(band)
}

fn Works.is_in_campaign(self, waiting: WaitingPot) -> Bool {
  @campaign is some(campaign)
    and waiting.arrival < campaign.arrivals
    and @tunnel.kiln.band(waiting.pot) == campaign.band
}

// Returns the campaign that runs once these pots are ordered in. The journal has no line for it.
fn Works.campaign_after(self, ids: [PotId]) -> Campaign? {
  // A rushed car changes nothing, and a campaign that has a pot on the car goes on. A new one has
  // all of its band's waiting pots.
  claim if @is_led_by_rush(ids) or @carries_on_campaign(ids) {
    result == @campaign
  } else {
    every _, each in @waiting {
      Works { ..self, campaign: result }.is_in_campaign(each) == @starts_campaign_for(ids, each.pot)
    }
  }

  if ids.first() is some(leader) and @rushed.has(leader) { return @campaign }
  if ids.any(id => @waiting.get(id) is some(each) and @is_in_campaign(each)) { return @campaign }

  first = try @waiting.get(try ids.first())
  band = try @tunnel.kiln.band(first.pot)
  if @tunnel.kiln.hold(band) > 0 { Campaign { band, arrivals: @arrivals } } else { none }
}

// Returns the pots of the leader's band that have passed: the rushed, and then the rest by age.
fn Works.offer_for(self, leader: Pot) -> List<CheckedPot> {
  claim @is_offer_like(result, leader)
  claim every id, each in @waiting {
    not @is_ready_like(each, leader) or result.any(item => item.pot.id == id)
  }

  claim result.first_where(item => cars.is_ready(@tunnel.kiln, item))?.pot == @first_like(leader)

  rushed = @rushed_offer(leader)
  others = @unrushed_offer(leader)
  proof find_join(rushed, others, item => cars.is_ready(@tunnel.kiln, item))
  rushed + others
}

fn Works.rushed_offer(self, leader: Pot) -> List<CheckedPot> {
  claim @is_offer_like(result, leader) and every item in result { @rushed.has(item.pot.id) }
  claim every id in @rushed {
    not @is_ready_like(@waiting[id], leader) or result.any(item => item.pot.id == id)
  }

  claim result.first_where(item => cars.is_ready(@tunnel.kiln, item))?.pot
    == @first_rushed_like(leader)

  band = @tunnel.kiln.band(leader)
  var offer = List<CheckedPot>()
  for at in 0..@rushed.size {
    invariant @is_offer_like(offer, leader)
    invariant every item in offer { @rushed.keys()[..at].has(item.pot.id) }
    invariant every id in @rushed.keys()[..at] {
      not @is_ready_like(@waiting[id], leader) or offer.any(item => item.pot.id == id)
    }

    invariant offer.first_where(item => cars.is_ready(@tunnel.kiln, item))?.pot.id
      == @rushed.keys()[..at].first_where(id => @is_ready_like(@waiting[id], leader))

    if @passed_in(band, @waiting[@rushed.key_at(at)]) is some(item) { offer.push(item) }
  }

  offer
}

fn Works.unrushed_offer(self, leader: Pot) -> List<CheckedPot> {
  claim @is_offer_like(result, leader) and every item in result { not @rushed.has(item.pot.id) }
  claim every id, each in @waiting {
    @rushed.has(id) or not @is_ready_like(each, leader) or result.any(item => item.pot.id == id)
  }

  claim result.first_where(item => cars.is_ready(@tunnel.kiln, item))?.pot
    == @oldest_unrushed_like(leader)

  band = @tunnel.kiln.band(leader)
  var offer = List<CheckedPot>()
  for at in 0..@waiting.size {
    invariant @is_offer_like(offer, leader)
    invariant every item in offer {
      @waiting.keys()[..at].has(item.pot.id) and not @rushed.has(item.pot.id)
    }

    invariant every id in @waiting.keys()[..at] {
      @rushed.has(id)
        or not @is_ready_like(@waiting[id], leader)
        or offer.any(item => item.pot.id == id)
    }

    invariant offer.first_where(item => cars.is_ready(@tunnel.kiln, item))?.pot
      == @waiting.values()[..at]
        .first_where(each => @is_ready_like(each, leader) and not @rushed.has(each.pot.id))?.pot

    if @passed_in(band, @waiting.value_at(at)) is some(item) and not @rushed.has(item.pot.id) {
      offer.push(item)
    }
  }

  offer
}

// Returns the pot with its reading, if that's a pass and the pot is of this band.
fn Works.passed_in(self, band: Size?, waiting: WaitingPot) -> CheckedPot? {
  claim (result is some(item) and cars.is_ready(@tunnel.kiln, item))
    == (@is_ready(waiting) and @tunnel.kiln.band(waiting.pot) == band)

  moisture = try waiting.moisture
  if not @tunnel.kiln.passes(moisture) or @tunnel.kiln.band(waiting.pot) != band { return none }
  CheckedPot { pot: waiting.pot, moisture }
}

// Whether its band's hold of pushes have been ordered since the pot arrived.
spec fn Works.has_waited(self, waiting: WaitingPot) -> Bool {
  @tunnel.kiln.hold_pushes is not some(holds)
    or (@tunnel.kiln.band(waiting.pot) is some(band)
      and waiting.earlier_orders + holds[band]
        <= @tunnel.pushes + Int(@tunnel.entering is not none))
}

spec fn Works.has_ready_rush(self) -> Bool {
  any id in @rushed { @is_ready(@waiting[id]) }
}

spec fn Works.is_led_by_rush(self, ids: [PotId]) -> Bool { ids.size > 0 and @rushed.has(ids[0]) }

// Whether these are different waiting pots of the leader's band, each with its reading.
spec fn Works.is_offer_like(self, offer: [CheckedPot], leader: Pot) -> Bool {
  offer.all_distinct(item => item.pot.id) and every item in offer {
    @holds(item) and @tunnel.kiln.band(item.pot) == @tunnel.kiln.band(leader)
  }
}

// Returns the ready pot of the leader's band that has the first right to a car.
spec fn Works.first_like(self, leader: Pot) -> Pot? {
  @first_rushed_like(leader) else @oldest_unrushed_like(leader)
}

spec fn Works.first_rushed_like(self, leader: Pot) -> Pot? {
  @waiting[try @rushed.keys().first_where(id => @is_ready_like(@waiting[id], leader))].pot
}

spec fn Works.oldest_unrushed_like(self, leader: Pot) -> Pot? {
  @waiting.values()
    .first_where(each => @is_ready_like(each, leader) and not @rushed.has(each.pot.id))?.pot
}

spec fn Works.carries_on_campaign(self, ids: [PotId]) -> Bool {
  any id, each in @waiting { ids.has(id) and @is_in_campaign(each) }
}

// Whether a car with these pots is of this pot's band, and that has a hold.
spec fn Works.starts_campaign_for(self, ids: [PotId], pot: Pot) -> Bool {
  ids.first() is some(id)
    and @waiting.get(id) is some(first)
    and @tunnel.kiln.band(first.pot) is some(band)
    and @tunnel.kiln.band(pot) == band
    and @tunnel.kiln.hold_pushes is some(holds)
    and holds[band] > 0
}

spec fn Works.is_ready_like(self, waiting: WaitingPot, leader: Pot) -> Bool {
  @is_ready(waiting) and @tunnel.kiln.band(waiting.pot) == @tunnel.kiln.band(leader)
}

spec fn Works.is_ready(self, waiting: WaitingPot) -> Bool {
  waiting.moisture is some(moisture)
    and cars.is_safe(@tunnel.kiln, [CheckedPot { pot: waiting.pot, moisture }])
}

// Whether these are different waiting pots, which all have a pass and fit on one car.
spec fn Works.is_fit_to_load(self, ids: [PotId]) -> Bool {
  ids.all_distinct(id => id)
    and @is_load_of(ids, @with_readings(ids))
    and cars.is_safe(@tunnel.kiln, @with_readings(ids))
}

// Whether this pot is waiting, and this is the reading that's held for it.
spec fn Works.holds(self, item: CheckedPot) -> Bool {
  @waiting.get(item.pot.id) is some(waiting)
    and waiting.pot == item.pot
    and waiting.moisture == item.moisture
}

// Whether the load is just these waiting pots, each with the reading that's held for it.
spec fn Works.is_load_of(self, ids: [PotId], load: [CheckedPot]) -> Bool {
  load.size == ids.size and every at, item in load { item.pot.id == ids[at] and @holds(item) }
}

// Returns those of these pots that are waiting and have a reading.
spec fn Works.with_readings(self, ids: [PotId]) -> [CheckedPot] {
  ids.filter_map(id => {
    waiting = try @waiting.get(id)
    CheckedPot { pot: waiting.pot, moisture: try waiting.moisture }
  })
}

spec fn Works.allows(self, event: Event) -> Bool {
  match event {
    :started(kiln) => kiln.fires_like(@tunnel.kiln) or @tunnel.is_empty()
    :arrived(pot) => not @waiting.has(pot.id) and not @loaded.has(pot.id)
    :turned_away(away) =>
      @waiting.get(away.pot) is some(waiting) and @tunnel.kiln.misfit(waiting.pot) == away.reason
    :checked(reading) => @waiting.has(reading.pot)
    :push_ordered(push) =>
      @is_fit_to_load(push.pots) and @tunnel.may_push(@with_readings(push.pots), push.stood_seconds)
    :pushed => @tunnel.entering is not none
    :withdrawn(withdrawn) => @waiting.has(withdrawn.pot)
    :rushed(rushed) => @waiting.has(rushed.pot) and not @rushed.has(rushed.pot)
  }
}

// Fails if the event would break a rule.
pub fn Works.apply(edit self, event: Event) {
  claim succeeds == (old self).allows(event)
  claim if fails { identical(self, old self) }
  claim if succeeds and event is :arrived(pot) { @waiting.get(pot.id)?.pot == pot }
  claim if succeeds and event is :withdrawn(withdrawn) { not @knows(withdrawn.pot) }

  // A pot keeps waiting until it's on the entering car, unless it's withdrawn or a misfit.
  claim every id, was in old @waiting {
    @waiting.get(id)?.pot == was.pot
      or (@tunnel.entering is some(car) and car.load.any(item => item.pot == was.pot))
      or (event is :withdrawn(withdrawn) and withdrawn.pot == id)
      or (event is :turned_away(away)
        and away.pot == id
        and @tunnel.kiln.misfit(was.pot) == away.reason)
  }

  // A pot keeps its number, and a new one gets a number that no pot has had.
  claim @arrivals == old @arrivals + Int(succeeds and event is :arrived(_))
  claim every id, waiting in @waiting {
    waiting.arrival == ((old @waiting).get(id)?.arrival else old @arrivals)
  }

  // Each order counts towards every waiting pot's hold, and only a new arrival starts from nothing.
  claim @tunnel.orders() == (old @tunnel).orders() + Int(succeeds and event is :push_ordered(_))
  claim every id, waiting in @waiting {
    waiting.earlier_orders == ((old @waiting).get(id)?.earlier_orders else @tunnel.orders())
  }

  // Only an order or new settings start or end a campaign, and a later arrival doesn't join it.
  claim if succeeds {
    match event {
      :push_ordered(push) => @campaign == (old self).campaign_after(push.pots)
      :started(kiln) if kiln != old @tunnel.kiln => @campaign is none
      else => @campaign == old @campaign
    }
  }

  claim if succeeds and event is :arrived(pot) { not @is_in_campaign(@waiting[pot.id]) }

  // The waiting pots keep their order, and a new one goes to the back.
  claim if succeeds and event is :arrived(pot) {
    @waiting.keys() == (old @waiting).keys() + [pot.id]
  } else {
    @waiting.keys() == (old @waiting).keys().filter(id => @waiting.has(id))
  }

  // A rush goes behind the earlier ones, and changes nothing else, such as a place or a hold's
  // count. It lasts for as long as its pot is waiting, and no other event rushes a pot.
  claim if succeeds and event is :rushed(rushed) {
    @rushed.keys() == (old @rushed).keys() + [rushed.pot]
      and identical(self, Works { ..old self, rushed: @rushed })
  } else {
    @rushed.keys() == (old @rushed).keys().filter(id => @waiting.has(id))
  }

  // Only a confirmed push moves the train or uses up a number, and only the last car leaves.
  claim if succeeds {
    was = old @tunnel
    match event {
      :pushed => was.entering is some(car)
        and identical(@tunnel.train, ([car] + was.train)[..was.train.size])
        and @tunnel.entering is none
      :push_ordered(_) => was.entering is none and identical(@tunnel.train, was.train)
      :started(kiln) => @tunnel.kiln == kiln
        and if kiln.fires_like(was.kiln) {
          identical(@tunnel.train, was.train) and identical(@tunnel.entering, was.entering)
        } else {
          was.is_empty() and @tunnel.is_empty()
        }
      :arrived(_) | :turned_away(_) | :checked(_) | :withdrawn(_) | :rushed(_) =>
        identical(@tunnel, was)
    }
  }

  claim @tunnel.pushes == old @tunnel.pushes + Int(succeeds and event is :pushed)
  claim event is :started(_) or identical(@tunnel.kiln, old @tunnel.kiln)

  // A waiting pot's reading is its own latest since it arrived and the worker started.
  claim if succeeds {
    every id, waiting in @waiting {
      match event {
        :checked(reading) if reading.pot == id => waiting.moisture == reading.moisture_percent
        :started(_) => waiting.moisture is none
        else => waiting.moisture == (old @waiting).get(id)?.moisture
      }
    }
  }

  // The entering car has the pots that were named, each with that reading.
  claim if succeeds and event is :push_ordered(push) {
    @tunnel.entering is some(car) and (old self).is_load_of(push.pots, car.load)
  }

  // Those pots are new to the kiln, and from now on they're known to have been loaded.
  claim if succeeds and event is :push_ordered(push) {
    every id in push.pots { not (old @loaded).has(id) and @loaded.has(id) }
  }

  match event {
    :started(kiln) => @start(kiln)
    :arrived(pot) => {
      if @knows(pot.id) { fail Mismatch.id_in_use }
      @waiting[pot.id] = WaitingPot { pot, arrival: @arrivals, earlier_orders: @tunnel.orders() }
      @arrivals += 1
    }
    :turned_away(away) => {
      waiting = @waiting.get(away.pot) else fail Mismatch.not_waiting
      if @tunnel.kiln.misfit(waiting.pot) != away.reason { fail Mismatch.wrong_reason }
      @remove(id => id == away.pot)
    }
    :checked(reading) => {
      edit waiting = @waiting.get(reading.pot) else fail Mismatch.not_waiting
      waiting.moisture = reading.moisture_percent
    }
    :push_ordered(push) => {
      campaign = @campaign_after(push.pots)
      @order_push(push)
      @campaign = campaign
    }
    :pushed => _ = @tunnel.confirm_push()
    :withdrawn(withdrawn) => {
      if not @waiting.has(withdrawn.pot) { fail Mismatch.not_waiting }
      @remove(id => id == withdrawn.pot)
    }
    :rushed(rushed) => {
      if not @waiting.has(rushed.pot) { fail Mismatch.not_waiting }
      if not @rushed.add(rushed.pot) { fail Mismatch.rushed_twice }
    }
  }
}

// Takes pots out of the line, which ends their rushes.
fn Works.remove(edit self, is_leaving: fn(PotId) -> Bool) {
  claim every id: PotId {
    identical(@waiting.get(id), if is_leaving(id) { none } else { (old @waiting).get(id) })
  }

  claim @waiting.keys() == (old @waiting).keys().filter(id => @waiting.has(id))
  claim @rushed.keys() == (old @rushed).keys().filter(id => @waiting.has(id))

  spec line = @waiting.keys()
  spec rushed = @rushed.keys()
  @rushed.retain(id => not is_leaving(id))
  prove @rushed.keys() == rushed.filter(id => not is_leaving(id))
  proof filter_commutes_with_map(
    @waiting.entry_list(),
    entry => entry.key,
    id => not is_leaving(id),
  )
  @waiting.retain((id, _) => not is_leaving(id))
  prove @waiting.keys() == line.filter(id => not is_leaving(id))
  proof filter_same(line, id => not is_leaving(id), id => @waiting.has(id))
  proof filter_same(rushed, id => not is_leaving(id), id => @waiting.has(id))
}

// The worker may have been stopped for weeks, so the waiting pots have to be checked again.
fn Works.start(edit self, kiln: Kiln) {
  claim succeeds == (old self).allows(:started(kiln))
  claim if fails { identical(self, old self) }
  claim @tunnel.orders() == (old @tunnel).orders() and @tunnel.pushes == old @tunnel.pushes
  claim @waiting.keys() == (old @waiting).keys() and identical(@rushed, old @rushed)
  claim if succeeds {
    @tunnel.kiln == kiln
      and @campaign == if kiln == old @tunnel.kiln { old @campaign } else { none }
  }

  claim if succeeds {
    every id, waiting in @waiting { (old @waiting).has(id) and waiting.moisture is none }
  }

  if kiln != @tunnel.kiln {
    @tunnel.change_kiln(kiln)
    @campaign = none
  }

  for _, edit waiting in @waiting { waiting.moisture = none }
}

fn Works.order_push(edit self, push: PushOrdered) {
  claim succeeds == (old self).allows(:push_ordered(push))
  claim if fails { identical(self, old self) }
  claim if succeeds {
    every id in push.pots { not (old @loaded).has(id) and @loaded.has(id) }
  }

  claim if succeeds {
    @tunnel.entering is some(car) and (old self).is_load_of(push.pots, car.load)
  }

  claim if succeeds {
    every id: PotId {
      identical(@waiting.get(id), if push.pots.has(id) { none } else { (old @waiting).get(id) })
    }
  }

  claim @waiting.keys() == (old @waiting).keys().filter(id => @waiting.has(id))
  claim @rushed.keys() == (old @rushed).keys().filter(id => @waiting.has(id))

  var load = List<CheckedPot>(), ids = Set<PotId>()
  for at, id in push.pots {
    invariant @is_load_of(push.pots[..at], load)
    invariant identical(load, @with_readings(push.pots[..at]))
    invariant push.pots[..at].all_distinct(each => each)
    invariant every each: PotId { ids.has(each) == push.pots[..at].has(each) }

    waiting = @waiting.get(id) else fail Mismatch.not_waiting
    moisture = waiting.moisture else fail tunnel.Refusal.unsafe_car
    if not ids.add(id) { fail Mismatch.loaded_twice }
    load.push(CheckedPot { pot: waiting.pot, moisture })
  }

  @tunnel.order_push(load, push.stood_seconds)
  @remove(id => ids.has(id))
  @loaded.add_all(ids)
}
