// Lemmas for the claims in works/next_car.stet.
part of works

proof fn readings_match(works: Works, ids: [PotId], load: [CheckedPot]) {
  require works.is_load_of(ids, load)
  claim works.with_readings(ids) == load

  if ids.size > 0 {
    readings_match(works, ids[..ids.size - 1], load[..load.size - 1])
  }
}

proof fn filter_commutes_with_map<T: Exact, U: Exact>(xs: [T], f: fn(T) -> U, keep: fn(U) -> Bool) {
  claim identical(xs.filter(x => keep(f(x))).map(f), xs.map(f).filter(keep))
}

proof fn safe_load_is_fit(works: Works, ids: [PotId], load: [CheckedPot]) {
  require works.is_load_of(ids, load), cars.is_safe(works.tunnel.kiln, load)
  require load.all_distinct(item => item.pot.id), works.with_readings(ids) == load
  claim works.is_fit_to_load(ids)

  // The pots that are looked up again weigh the same.
  again = works.with_readings(ids)
  prove again.sum(item => item.pot.weight_kg.units) == load.sum(item => item.pot.weight_kg.units)

  // They take the same floor too.
  prove again.sum(item => item.pot.floor_cm2) == load.sum(item => item.pot.floor_cm2)
}

proof fn oldest_is_first(works: Works, leader: Pot) {
  require not works.has_ready_rush()
  require works.waiting.values().first_where(each => works.is_ready_like(each, leader))?.pot
    == leader
  claim works.first_like(leader) == leader

  prove works.first_rushed_like(leader) is none
  prove every each in works.waiting.values() {
    not works.is_ready(each) or not works.rushed.has(each.pot.id)
  }
}

// What holds of the offer from any part of the waiting line.
proof fn offer_follows_line(works: Works, line: [WaitingPot], leader: Pot) {
  require line.all_distinct(each => each.pot.id)
  require every each in line { identical(works.waiting.get(each.pot.id), each) }

  spec offer = works.offer_from(line, leader)
  claim works.is_offer_like(offer, leader)
  claim every item in offer { line.any(each => each.pot.id == item.pot.id) }
  claim every each in line {
    not works.is_ready_like(each, leader) or offer.any(item => item.pot.id == each.pot.id)
  }

  claim offer.first_where(item => cars.is_safe(works.tunnel.kiln, [item]))?.pot
    == line.first_where(each => works.is_ready_like(each, leader))?.pot

  if line.size > 0 { offer_follows_line(works, line[..line.size - 1], leader) }
}

proof fn offer_is_whole(works: Works, leader: Pot, offer: [CheckedPot]) {
  spec rushed = works.offer_from(works.rushed_line(), leader)
  spec others = works.offer_from(works.unrushed(works.waiting.values()), leader)

  require identical(offer, rushed + others)

  claim works.is_offer_like(offer, leader)
  claim every id, each in works.waiting {
    not works.is_ready_like(each, leader) or offer.any(item => item.pot.id == id)
  }

  claim offer.first_where(item => cars.is_safe(works.tunnel.kiln, [item]))?.pot
    == works.first_like(leader)

  offer_follows_line(works, works.rushed_line(), leader)
  offer_follows_line(works, works.unrushed(works.waiting.values()), leader)
  prove every item in rushed { works.rushed.has(item.pot.id) }
  prove every item in others { not works.rushed.has(item.pot.id) }
  prove every id in works.rushed { works.rushed_line().has(works.waiting[id]) }
  prove every id in works.rushed {
    not works.is_ready_like(works.waiting[id], leader) or rushed.any(item => item.pot.id == id)
  }

  prove every id, each in works.waiting {
    works.rushed.has(id)
      or not works.is_ready_like(each, leader)
      or others.any(item => item.pot.id == id)
  }

  prove works.rushed_line().first_where(each => works.is_ready_like(each, leader))?.pot
    == works.first_rushed_like(leader)
  prove works.unrushed(works.waiting.values())
      .first_where(each => works.is_ready_like(each, leader))?.pot
    == works.oldest_unrushed_like(leader)
  find_join(rushed, others, item => cars.is_safe(works.tunnel.kiln, [item]))
}
