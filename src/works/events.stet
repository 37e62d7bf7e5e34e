// The events that change the works. The journal is a list of these, so a running worker and one
// that's reading its journal back go through the same checks.
part of works

pub type Event =
  | started(Kiln)
  | arrived(Pot)
  | turned_away(TurnedAway)  // Only old journals have this. Today a pot that doesn't fit waits.
  | checked(Reading)
  | push_ordered(PushOrdered)
  | pushed
  | withdrawn(Withdrawn)
  | rushed(Rushed)

pub data TurnedAway { pot: PotId, reason: Misfit }
pub data Withdrawn { pot: PotId }
pub data Rushed { pot: PotId }
pub data Reading { pot: PotId, moisture_percent: Percent }
pub data PushOrdered { pots: List<PotId>, stood_seconds: Wait }

pub Event is Json { tag = :member("type") }

pub type Mismatch = id_in_use | not_waiting | loaded_twice | rushed_twice | wrong_reason

spec fn Works.allows(self, event: Event) -> Bool {
  match event {
    :started(kiln) => kiln.fires_like(@tunnel.kiln) or @tunnel.is_empty()
    :arrived(pot) => not @waiting.has(pot.id) and not @loaded.has(pot.id)
    :turned_away(away) =>
      @waiting.get(away.pot) is some(waiting) and @tunnel.kiln.misfit(waiting.pot) == away.reason
    :checked(reading) => @waiting.has(reading.pot)
    :push_ordered(push) =>
      @is_fit_to_load(push.pots) and @tunnel.may_push(@with_readings(push.pots), push.stood_seconds)
    :pushed => @tunnel.entering is not none
    :withdrawn(withdrawn) => @waiting.has(withdrawn.pot)
    :rushed(rushed) => @waiting.has(rushed.pot) and not @rushed.has(rushed.pot)
  }
}

// Fails if the event would break a rule.
pub fn Works.apply(edit self, event: Event) {
  claim succeeds == (old self).allows(event)
  claim if fails { identical(self, old self) }
  claim if succeeds and event is :arrived(pot) { @waiting.get(pot.id)?.pot == pot }
  claim if succeeds and event is :withdrawn(withdrawn) { not @knows(withdrawn.pot) }

  // A pot keeps waiting until it's on the entering car or withdrawn. The last case is only for
  // reading old journals, since `Journal.record` never turns a pot away.
  claim every id, was in old @waiting {
    @waiting.get(id)?.pot == was.pot
      or (@tunnel.entering is some(car) and car.load.any(item => item.pot == was.pot))
      or (event is :withdrawn(withdrawn) and withdrawn.pot == id)
      or (event is :turned_away(away)
        and away.pot == id
        and @tunnel.kiln.misfit(was.pot) == away.reason)
  }

  // A pot keeps its number, and a new one gets a number that no pot has had.
  claim @arrivals == old @arrivals + Int(succeeds and event is :arrived(_))
  claim every id, waiting in @waiting {
    waiting.arrival == ((old @waiting).get(id)?.arrival else old @arrivals)
  }

  // Each order counts towards every waiting pot's hold, and only a new arrival starts from nothing.
  claim @tunnel.orders() == (old @tunnel).orders() + Int(succeeds and event is :push_ordered(_))
  claim every id, waiting in @waiting {
    waiting.earlier_orders == ((old @waiting).get(id)?.earlier_orders else @tunnel.orders())
  }

  // Only an order or new settings start or end a campaign, and a later arrival doesn't join it.
  claim if succeeds {
    match event {
      :push_ordered(push) => @campaign == (old self).campaign_after(push.pots)
      :started(kiln) if kiln != old @tunnel.kiln => @campaign is none
      else => @campaign == old @campaign
    }
  }

  claim if succeeds and event is :arrived(pot) { not @is_in_campaign(@waiting[pot.id]) }

  // The waiting pots keep their order, and a new one goes to the back.
  claim if succeeds and event is :arrived(pot) {
    @waiting.keys() == (old @waiting).keys() + [pot.id]
  } else {
    @waiting.keys() == (old @waiting).keys().filter(id => @waiting.has(id))
  }

  // A rush goes behind the earlier ones, and changes nothing else, such as a place or a hold's
  // count. It lasts for as long as its pot is waiting, and no other event rushes a pot.
  claim if succeeds and event is :rushed(rushed) {
    @rushed.keys() == (old @rushed).keys() + [rushed.pot]
      and identical(self, Works { ..old self, rushed: @rushed })
  } else {
    @rushed.keys() == (old @rushed).keys().filter(id => @waiting.has(id))
  }

  // Only a confirmed push moves the train or uses up a number, and only the last car leaves.
  claim if succeeds {
    was = old @tunnel
    match event {
      :pushed => was.entering is some(car)
        and identical(@tunnel.train, ([car] + was.train)[..was.train.size])
        and @tunnel.entering is none
      :push_ordered(_) => was.entering is none and identical(@tunnel.train, was.train)
      :started(kiln) => @tunnel.kiln == kiln
        and if kiln.fires_like(was.kiln) {
          identical(@tunnel.train, was.train) and identical(@tunnel.entering, was.entering)
        } else {
          was.is_empty() and @tunnel.is_empty()
        }
      :arrived(_) | :turned_away(_) | :checked(_) | :withdrawn(_) | :rushed(_) =>
        identical(@tunnel, was)
    }
  }

  claim @tunnel.pushes == old @tunnel.pushes + Int(succeeds and event is :pushed)
  claim event is :started(_) or identical(@tunnel.kiln, old @tunnel.kiln)

  // A waiting pot's reading is its own latest since it arrived and the worker started.
  claim if succeeds {
    every id, waiting in @waiting {
      match event {
        :checked(reading) if reading.pot == id => waiting.moisture == reading.moisture_percent
        :started(_) => waiting.moisture is none
        else => waiting.moisture == (old @waiting).get(id)?.moisture
      }
    }
  }

  // The entering car has the pots that were named, each with that reading.
  claim if succeeds and event is :push_ordered(push) {
    @tunnel.entering is some(car) and (old self).is_load_of(push.pots, car.load)
  }

  // Those pots are new to the kiln, and from now on they're known to have been loaded.
  claim if succeeds and event is :push_ordered(push) {
    every id in push.pots { not (old @loaded).has(id) and @loaded.has(id) }
  }

  match event {
    :started(kiln) => @start(kiln)
    :arrived(pot) => {
      if @knows(pot.id) { fail Mismatch.id_in_use }
      @waiting[pot.id] = WaitingPot { pot, arrival: @arrivals, earlier_orders: @tunnel.orders() }
      @arrivals += 1
    }
    :turned_away(away) => {
      waiting = @waiting.get(away.pot) else fail Mismatch.not_waiting
      if @tunnel.kiln.misfit(waiting.pot) != away.reason { fail Mismatch.wrong_reason }
      @remove(id => id == away.pot)
    }
    :checked(reading) => {
      edit waiting = @waiting.get(reading.pot) else fail Mismatch.not_waiting
      waiting.moisture = reading.moisture_percent
    }
    :push_ordered(push) => {
      campaign = @campaign_after(push.pots)
      @order_push(push)
      @campaign = campaign
    }
    :pushed => _ = @tunnel.confirm_push()
    :withdrawn(withdrawn) => {
      if not @waiting.has(withdrawn.pot) { fail Mismatch.not_waiting }
      @remove(id => id == withdrawn.pot)
    }
    :rushed(rushed) => {
      if not @waiting.has(rushed.pot) { fail Mismatch.not_waiting }
      if not @rushed.add(rushed.pot) { fail Mismatch.rushed_twice }
    }
  }
}

// Takes pots out of the line, which ends their rushes.
fn Works.remove(edit self, is_leaving: fn(PotId) -> Bool) {
  claim every id: PotId {
    identical(@waiting.get(id), if is_leaving(id) { none } else { (old @waiting).get(id) })
  }

  claim @waiting.keys() == (old @waiting).keys().filter(id => @waiting.has(id))
  claim @rushed.keys() == (old @rushed).keys().filter(id => @waiting.has(id))

  spec line = @waiting.keys()
  spec rushed = @rushed.keys()
  @rushed.retain(id => not is_leaving(id))
  prove @rushed.keys() == rushed.filter(id => not is_leaving(id))
  proof filter_commutes_with_map(
    @waiting.entry_list(),
    entry => entry.key,
    id => not is_leaving(id),
  )
  @waiting.retain((id, _) => not is_leaving(id))
  prove @waiting.keys() == line.filter(id => not is_leaving(id))
  proof filter_same(line, id => not is_leaving(id), id => @waiting.has(id))
  proof filter_same(rushed, id => not is_leaving(id), id => @waiting.has(id))
}

// The worker may have been stopped for weeks, so the waiting pots have to be checked again.
fn Works.start(edit self, kiln: Kiln) {
  claim succeeds == (old self).allows(:started(kiln))
  claim if fails { identical(self, old self) }
  claim @tunnel.orders() == (old @tunnel).orders() and @tunnel.pushes == old @tunnel.pushes
  claim @waiting.keys() == (old @waiting).keys() and identical(@rushed, old @rushed)
  claim if succeeds {
    @tunnel.kiln == kiln
      and @campaign == if kiln == old @tunnel.kiln { old @campaign } else { none }
  }

  claim if succeeds {
    every id, waiting in @waiting { (old @waiting).has(id) and waiting.moisture is none }
  }

  if kiln != @tunnel.kiln {
    @tunnel.change_kiln(kiln)
    @campaign = none
  }

  for _, edit waiting in @waiting { waiting.moisture = none }
}

fn Works.order_push(edit self, push: PushOrdered) {
  claim succeeds == (old self).allows(:push_ordered(push))
  claim if fails { identical(self, old self) }
  claim if succeeds {
    every id in push.pots { not (old @loaded).has(id) and @loaded.has(id) }
  }

  claim if succeeds {
    @tunnel.entering is some(car) and (old self).is_load_of(push.pots, car.load)
  }

  claim if succeeds {
    every id: PotId {
      identical(@waiting.get(id), if push.pots.has(id) { none } else { (old @waiting).get(id) })
    }
  }

  claim @waiting.keys() == (old @waiting).keys().filter(id => @waiting.has(id))
  claim @rushed.keys() == (old @rushed).keys().filter(id => @waiting.has(id))

  var load = List<CheckedPot>(), ids = Set<PotId>()
  for at, id in push.pots {
    invariant @is_load_of(push.pots[..at], load)
    invariant identical(load, @with_readings(push.pots[..at]))
    invariant push.pots[..at].all_distinct(each => each)
    invariant every each: PotId { ids.has(each) == push.pots[..at].has(each) }

    waiting = @waiting.get(id) else fail Mismatch.not_waiting
    moisture = waiting.moisture else fail tunnel.Refusal.unsafe_car
    if not ids.add(id) { fail Mismatch.loaded_twice }
    load.push(CheckedPot { pot: waiting.pot, moisture })
  }

  @tunnel.order_push(load, push.stood_seconds)
  @remove(id => ids.has(id))
  @loaded.add_all(ids)
}
