// Which pots go on the next car, by their rushes, campaigns, holds and age.
part of works

// Returns the pots that should go on the next car.
pub fn Works.next_load(self) -> List<PotId> {
  // Once the train has had its time, a push of these pots is never refused.
  claim @is_fit_to_load(result)

  // The leader is never passed over, and without one the car is empty.
  claim if @leader() is some(leader) { result.first() == leader.id } else { result.is_empty() }

  // No campaign, hold or older pot keeps a ready rushed pot from leading.
  claim @is_led_by_rush(result) == @has_ready_rush()

  // With no holds and no ready rushed pot, the car has the dry pot that has waited longest.
  claim if @tunnel.kiln.hold_pushes is none
      and not @has_ready_rush()
      and @waiting.values().first_where(each => @is_ready(each)) is some(oldest) {
    result.has(oldest.pot.id)
  }

  // Holding strands no pot. While one is ready and due, or the tunnel is empty, the car has a pot.
  claim every _, each in @waiting {
    if @is_ready(each) and (@has_waited(each) or @tunnel.is_empty()) { not result.is_empty() }
  }

  // Nor does a campaign start for a later arrival: the car is led by a rushed pot, which starts
  // none, or it carries on a campaign, or it has a pot as old.
  claim every _, due in @waiting {
    if @is_ready(due) and @has_waited(due) and not @is_led_by_rush(result) {
      any id, each in @waiting {
        result.has(id) and (@is_in_campaign(each) or each.arrival <= due.arrival)
      }
    }
  }

  // So fill's claims hold here too: the car has one band, and all of it that fits.
  claim if @leader() is some(leader) {
    result == cars.fill(@tunnel.kiln, @offer_for(leader)).load.map(item => item.pot.id)
  }

  leader = @leader() else return []
  car = cars.fill(@tunnel.kiln, @offer_for(leader))
  ids = car.ids()
  proof readings_match(self, ids, car.load)
  proof safe_load_is_fit(self, ids, car.load)
  ids
}

// Returns the pot that decides the next car's band.
fn Works.leader(self) -> Pot? {
  claim result == (@first_rushed() else @usual_leader())

  // No pot of its band is ready and ahead of it, so it's the first onto the car.
  claim if result is some(pot) { @first_like(pot) == pot }

  if @first_rushed() is some(pot) { return pot }

  pot = try @usual_leader()
  proof oldest_is_first(self, pot)
  pot
}

// Returns the leader of a car for which no rushed pot is ready.
fn Works.usual_leader(self) -> Pot? {
  spec line = @waiting.values()
  spec in_campaign = line.first_where(each => @is_ready(each) and @is_in_campaign(each))
  spec due = line.first_where(each => @is_ready(each) and @has_waited(each))
  spec oldest = line.first_where(each => @is_ready(each))
  claim result == (in_campaign else due else if @tunnel.is_empty() { oldest } else { none })?.pot

  // It carries on a campaign, or arrived no later than any ready pot that's due.
  claim every _, other in @waiting {
    if @is_ready(other) and @has_waited(other) {
      result is some(pot)
        and @waiting.get(pot.id) is some(each)
        and (@is_in_campaign(each) or each.arrival <= other.arrival)
    }
  }

  // No older pot of its band is ready.
  claim if result is some(pot) {
    line.first_where(each => @is_ready_like(each, pot))?.pot == pot
  }

  if @campaign is not none and @oldest_ready(each => @is_in_campaign(each)) is some(pot) {
    return pot
  }

  if @oldest_ready(each => @is_due(each)) is some(pot) { return pot }
  if @tunnel.is_empty() { @oldest_ready(_ => true) } else { none }
}

// A rushed pot that isn't ready keeps its rush, and holds up no other.
fn Works.first_rushed(self) -> Pot? {
  claim result
    == @rushed.keys().first_where(id => @is_ready(@waiting[id])).map(id => @waiting[id].pot)
  claim (result is not none) == @has_ready_rush()
  claim if result is some(pot) { @first_rushed_like(pot) == pot }

  for id in @rushed {
    each = @waiting[id]
    if cars.is_ready(@tunnel.kiln, each.pot, each.moisture) { return each.pot }
  }

  none
}

fn Works.is_due(self, waiting: WaitingPot) -> Bool {
  @tunnel.kiln.band(waiting.pot) is some(band)
    and @tunnel.orders() - waiting.earlier_orders >= @tunnel.kiln.hold(band)
}

fn Works.is_in_campaign(self, waiting: WaitingPot) -> Bool {
  @campaign is some(campaign)
    and waiting.arrival < campaign.arrivals
    and @tunnel.kiln.band(waiting.pot) == campaign.band
}

// Returns the campaign that runs once these pots are ordered in. The journal has no line for it.
fn Works.campaign_after(self, ids: [PotId]) -> Campaign? {
  // A rushed car changes nothing, and a campaign that has a pot on the car goes on. A new one has
  // all of its band's waiting pots.
  claim if @is_led_by_rush(ids) or @carries_on_campaign(ids) {
    result == @campaign
  } else {
    every _, each in @waiting {
      Works { ..self, campaign: result }.is_in_campaign(each) == @starts_campaign_for(ids, each.pot)
    }
  }

  if ids.first() is some(leader) and @rushed.has(leader) { return @campaign }
  if ids.any(id => @waiting.get(id) is some(each) and @is_in_campaign(each)) { return @campaign }

  first = try @waiting.get(try ids.first())
  band = try @tunnel.kiln.band(first.pot)
  if @tunnel.kiln.hold(band) > 0 { Campaign { band, arrivals: @arrivals } } else { none }
}

// Returns the ready pots of the leader's band: the rushed, and then the rest by age.
fn Works.offer_for(self, leader: Pot) -> List<CheckedPot> {
  claim @is_offer_like(result, leader)
  claim every id, each in @waiting {
    not @is_ready_like(each, leader) or result.any(item => item.pot.id == id)
  }

  claim result.first_where(item => cars.is_safe(@tunnel.kiln, [item]))?.pot == @first_like(leader)

  band = @tunnel.kiln.band(leader)
  var offer = List<CheckedPot>()
  for at in 0..@rushed.size {
    invariant identical(offer, @offer_from(@rushed_line()[..at], leader))

    each = @waiting[@rushed.key_at(at)]
    if @is_offered_to(band, each) { offer.push(each.checked()) }
  }

  spec rushed = offer
  for at in 0..@waiting.size {
    invariant identical(offer, rushed + @offer_from(@unrushed(@waiting.values()[..at]), leader))

    each = @waiting.value_at(at)
    if @is_offered_to(band, each) and not @rushed.has(each.pot.id) { offer.push(each.checked()) }
  }

  proof offer_is_whole(self, leader, offer)
  offer
}

fn Works.is_offered_to(self, band: Size?, waiting: WaitingPot) -> Bool {
  claim result == (@is_ready(waiting) and @tunnel.kiln.band(waiting.pot) == band)

  kiln = @tunnel.kiln
  kiln.band(waiting.pot) == band and cars.is_ready(kiln, waiting.pot, waiting.moisture)
}

fn WaitingPot.checked(self) -> CheckedPot {
  CheckedPot { pot: @pot, moisture: @moisture else panic("a ready pot has a reading") }
}

// Whether its band's hold of pushes have been ordered since the pot arrived.
spec fn Works.has_waited(self, waiting: WaitingPot) -> Bool {
  @tunnel.kiln.hold_pushes is not some(holds)
    or (@tunnel.kiln.band(waiting.pot) is some(band)
      and waiting.earlier_orders + holds[band]
        <= @tunnel.pushes + Int(@tunnel.entering is not none))
}

spec fn Works.has_ready_rush(self) -> Bool {
  any id in @rushed { @is_ready(@waiting[id]) }
}

spec fn Works.is_led_by_rush(self, ids: [PotId]) -> Bool { ids.size > 0 and @rushed.has(ids[0]) }

spec fn Works.rushed_line(self) -> [WaitingPot] { @rushed.keys().map(id => @waiting[id]) }

spec fn Works.unrushed(self, line: [WaitingPot]) -> [WaitingPot] {
  line.filter(each => not @rushed.has(each.pot.id))
}

// Returns those of these pots that are ready and of the leader's band, each with its reading.
spec fn Works.offer_from(self, line: [WaitingPot], leader: Pot) -> [CheckedPot] {
  line.filter_map(each => {
    if not @is_ready_like(each, leader) { return none }
    CheckedPot { pot: each.pot, moisture: try each.moisture }
  })
}

// Whether these are different waiting pots of the leader's band, each with its reading.
spec fn Works.is_offer_like(self, offer: [CheckedPot], leader: Pot) -> Bool {
  offer.all_distinct(item => item.pot.id) and every item in offer {
    @is_waiting_as(item) and @tunnel.kiln.band(item.pot) == @tunnel.kiln.band(leader)
  }
}

// Returns the ready pot of the leader's band that has the first right to a car.
spec fn Works.first_like(self, leader: Pot) -> Pot? {
  @first_rushed_like(leader) else @oldest_unrushed_like(leader)
}

spec fn Works.first_rushed_like(self, leader: Pot) -> Pot? {
  @waiting[try @rushed.keys().first_where(id => @is_ready_like(@waiting[id], leader))].pot
}

spec fn Works.oldest_unrushed_like(self, leader: Pot) -> Pot? {
  @waiting.values()
    .first_where(each => @is_ready_like(each, leader) and not @rushed.has(each.pot.id))?.pot
}

spec fn Works.carries_on_campaign(self, ids: [PotId]) -> Bool {
  any id, each in @waiting { ids.has(id) and @is_in_campaign(each) }
}

// Whether a car with these pots is of this pot's band, and that has a hold.
spec fn Works.starts_campaign_for(self, ids: [PotId], pot: Pot) -> Bool {
  ids.first() is some(id)
    and @waiting.get(id) is some(first)
    and @tunnel.kiln.band(first.pot) is some(band)
    and @tunnel.kiln.band(pot) == band
    and @tunnel.kiln.hold_pushes is some(holds)
    and holds[band] > 0
}

spec fn Works.is_ready_like(self, waiting: WaitingPot, leader: Pot) -> Bool {
  @is_ready(waiting) and @tunnel.kiln.band(waiting.pot) == @tunnel.kiln.band(leader)
}
