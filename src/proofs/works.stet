// Lemmas for the claims in works/next_car.stet.
part of works

proof fn readings_match(works: Works, ids: [PotId], load: [CheckedPot]) {
  require works.is_load_of(ids, load)
  claim works.with_readings(ids) == load

  if ids.size > 0 {
    readings_match(works, ids[..ids.size - 1], load[..load.size - 1])
  }
}

proof fn filter_commutes_with_map<T: Exact, U: Exact>(xs: [T], f: fn(T) -> U, keep: fn(U) -> Bool) {
  claim identical(xs.filter(x => keep(f(x))).map(f), xs.map(f).filter(keep))
}

proof fn safe_load_is_fit(works: Works, ids: [PotId], load: [CheckedPot]) {
  require works.is_load_of(ids, load), cars.is_safe(works.tunnel.kiln, load)
  require load.all_distinct(item => item.pot.id), works.with_readings(ids) == load
  claim works.is_fit_to_load(ids)

  // The pots that are looked up again weigh the same.
  again = works.with_readings(ids)
  prove again.sum(item => item.pot.weight_kg.units) == load.sum(item => item.pot.weight_kg.units)

  // They take the same floor too.
  prove again.sum(item => item.pot.floor_cm2) == load.sum(item => item.pot.floor_cm2)
}

proof fn oldest_is_first(works: Works, leader: Pot) {
  require not works.has_ready_rush()
  require works.waiting.values().first_where(each => works.is_ready_like(each, leader))?.pot
    == leader
  claim works.first_like(leader) == leader

  prove works.first_rushed_like(leader) is none
  prove every each in works.waiting.values() {
    not works.is_ready(each) or not works.rushed.has(each.pot.id)
  }
}
