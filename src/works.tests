import ./samples { small_kiln, thick, thin }

fn reading(pot: PotId, moisture_percent: Percent) -> Event {
  :checked(Reading { pot, moisture_percent })
}

fn order(pots: List<PotId>) -> Event { :push_ordered(PushOrdered { pots, stood_seconds: 1h }) }

fn turn_away(pot: PotId, reason: Misfit) -> Event { :turned_away(TurnedAway { pot, reason }) }

// Pots a and c are dry, b is damp, and d hasn't been checked.
fn sample() -> Works {
  var works = Works(small_kiln())
  for pot in [thin("a"), thin("b"), thin("c"), thick("d")] { works.apply(:arrived(pot)) }
  for event in [reading("c", 1.0), reading("b", 2.5), reading("a", 2.0)] { works.apply(event) }
  works
}

test "dry pots are loaded in the order that they arrived" {
  var works = sample()
  expect works.next_load() == ["a", "c"]
  works.apply(order(["a", "c"]))
  expect works.waiting.keys() == ["b", "d"] and works.next_load().is_empty()
}

test "a pot needs its latest check to be a pass" {
  var works = sample()
  works.apply(reading("a", 3.0))
  expect works.apply(order([each("a", "b", "d")])) fails tunnel.Refusal(:unsafe_car)
}

test "a pot is only fired once" {
  var works = sample()
  expect works.apply(order(["a", "a"])) fails Mismatch(:loaded_twice)
  works.apply(order(["a"]))
  works.apply(:pushed)
  expect works.apply(order(["a"])) fails Mismatch(:not_waiting)
  expect works.apply(:arrived(thin("a"))) fails Mismatch(:id_in_use)
}

test "a pot that was turned away may come again, and needs a new check" {
  var works = sample()
  for event in [:arrived(thin("e", 101)), reading("e", 1.0), turn_away("e", :too_heavy)] {
    works.apply(event)
  }

  works.apply(:arrived(thin("e")))
  expect works.next_load() == ["a", "c"]
}

test "only a waiting pot that can't be fired is turned away, and for the true reason" {
  var works = sample()
  works.apply(:arrived(thin("e", 101)))
  expect works.apply(turn_away("a", each(Misfit.all))) fails Mismatch(:wrong_reason)
  expect works.apply(turn_away("e", :too_wide)) fails Mismatch(:wrong_reason)
  expect works.apply(turn_away("z", :too_heavy)) fails Mismatch(:not_waiting)
}

test "a new start forgets the checks of waiting pots, and keeps the tunnel" {
  var works = sample()
  works.apply(order(["a"]))
  works.apply(:started(small_kiln()))
  expect works.next_load().is_empty() and works.tunnel.open_order()?.pots == ["a"]
}
