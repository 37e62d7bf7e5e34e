// Lemmas for the claims in works.stet.
part of works

proof fn checked_matches(works: Works, ids: [PotId], load: [CheckedPot]) {
  require works.is_load_of(ids, load)
  claim works.checked(ids) == load

  if ids.size > 0 {
    checked_matches(works, ids[..ids.size - 1], load[..load.size - 1])
  }
}

proof fn filter_commutes_with_map<T: Exact, U: Exact>(xs: [T], f: fn(T) -> U, keep: fn(U) -> Bool) {
  claim identical(xs.filter(x => keep(f(x))).map(f), xs.map(f).filter(keep))
}

proof fn first_of_filter_map<T: Exact, U: Exact>(
  xs: [T],
  f: fn(T) -> U?,
  is_wanted: fn(U) -> Bool,
) {
  claim match xs.find_where(x => f(x) is some(value) and is_wanted(value)) {
    some(at) => identical(xs.filter_map(f).first_where(is_wanted), f(xs[at]))
    none => xs.filter_map(f).first_where(is_wanted) is none
  }

  if xs.size > 0 { first_of_filter_map(xs[..xs.size - 1], f, is_wanted) }
}

proof fn safe_load_is_fit(works: Works, ids: [PotId], load: [CheckedPot]) {
  require works.is_load_of(ids, load), cars.is_safe(works.tunnel.kiln, load)
  require load.all_distinct(item => item.pot.id), works.checked(ids) == load
  claim works.is_fit_to_load(ids)

  again = works.checked(ids)
  prove again.sum(item => item.pot.weight_kg.units) == load.sum(item => item.pot.weight_kg.units)
  prove again.sum(item => item.pot.floor_cm2) == load.sum(item => item.pot.floor_cm2)
  prove cars.is_safe(works.tunnel.kiln, again)
  prove works.is_load_of(ids, again)
}
