import ./kiln { Hold, Zone }
import ./samples { small_kiln, thick, thin }

fn reading(pot: PotId, moisture_percent: Percent) -> Event {
  :checked(Reading { pot, moisture_percent })
}

fn order(pots: List<PotId>) -> Event { :push_ordered(PushOrdered { pots, stood_seconds: 1h }) }

// Pots a and c are dry, b is damp, and d hasn't been checked.
fn sample() -> Works {
  var works = Works(small_kiln())
  for pot in [thin("a"), thin("b"), thin("c"), thick("d")] { works.apply(:arrived(pot)) }
  for event in [reading("c", 1.0), reading("b", 2.5), reading("a", 2.0)] { works.apply(event) }
  works
}

test "dry pots are loaded in the order that they arrived" {
  var works = sample()
  expect works.next_load() == ["a", "c"]
  works.apply(order(["a", "c"]))
  expect works.waiting.keys() == ["b", "d"] and works.next_load().is_empty()
}

test "a pot needs its latest check to be a pass" {
  var works = sample()
  works.apply(reading("a", 3.0))
  expect works.apply(order([each("a", "b", "d")])) fails tunnel.Refusal(:unsafe_car)
}

test "a pot is only fired once" {
  var works = sample()
  expect works.apply(order(["a", "a"])) fails Mismatch(:loaded_twice)
  works.apply(order(["a"]))
  works.apply(:pushed)
  expect works.apply(order(["a"])) fails Mismatch(:not_waiting)
  expect works.apply(:arrived(thin("a"))) fails Mismatch(:id_in_use)
}

test "a new start forgets the checks of waiting pots, and keeps the tunnel" {
  var works = sample()
  works.apply(order(["a"]))
  works.apply(:started(small_kiln()))
  expect works.next_load().is_empty() and works.tunnel.open_order()?.pots == ["a"]
}

fn holding(holds: List<Hold>) -> Kiln { Kiln { ..small_kiln(), hold_pushes: holds } }

fn Works.take_in(edit self, pots: [Pot], moisture: Percent = 1.0) {
  for pot in pots {
    @apply(:arrived(pot))
    @apply(reading(pot.id, moisture))
  }
}

// Makes the next pushes, and lists their cars as in "a+b c -", where "-" is an empty one.
fn Works.push(edit self, count: Int = 1) -> Text {
  var loads = List<Text>()
  for _ in 0..count {
    pots = @next_load()
    loads.push(if pots.is_empty() { "-" } else { pots.join("+") })
    @apply(order(pots))
    @apply(:pushed)
  }

  loads.join(" ")
}

// The thin pot "first" has just gone in, and keeps the tunnel busy for four more pushes.
fn busy(holds: List<Hold>) -> Works {
  var works = Works(holding(holds))
  works.take_in([thin("first")])
  _ = works.push()
  works
}

test "with no holds, the oldest dry pot chooses the band" {
  var works = Works(each(small_kiln(), holding([0, 0])))
  (moisture, expected) = each<(Percent, Text)>((2.0, "a+c b+d -"), (2.1, "b+d c -"))
  works.take_in([thin("a")], moisture)
  works.take_in([thick("b"), thin("c"), thick("d")])
  expect works.push(3) == expected
}

test "a held pot lets later ones by until it's due, and then takes its band along" {
  var works = busy([0, 2])
  works.take_in([thick("a"), thin("b", 100)])
  expect works.push() == "b"
  works.take_in([thin("c", 100), thin("d", 100), thick("e")])
  expect works.push(3) == "c a+e d"
}

test "empty cars count towards a hold, and so do pushes while the pot was damp" {
  var works = busy([0, 3])
  works.take_in([thick("a")], 3.0)
  expect works.push(2) == "- -"
  works.apply(reading("a", 1.0))
  expect works.push(2) == "- a"
}

test "a push that was under way when a pot arrived doesn't count" {
  var works = busy([0, 1])
  works.apply(order([]))
  works.take_in([thick("a")])
  works.apply(:pushed)
  expect works.push(2) == "- a"
}

test "a hold's count outlasts a restart and new holds, but not a withdrawal" {
  var works = busy([0, each(3, 9)])
  works.take_in([thick("a")])
  expect works.push(2) == "- -"
  works.apply(:started(holding([0, 3])))
  works.apply(reading("a", 1.0))
  if each(false, true) {
    works.apply(:withdrawn(Withdrawn { pot: "a" }))
    works.take_in([thick("a")])
    expect works.push(3) == "- - a"
  } else {
    expect works.push(2) == "- a"
  }
}

test "an empty tunnel takes the oldest ready pot, however long its hold" {
  var works = busy([Int.max_value(), Int.max_value()])
  works.take_in([thick("a"), thin("b")])
  expect works.push(10) == "- - - - a - - - - b"
}

// A thick pot that leaves room for a light one, but not for another like itself.
fn vat(id: PotId) -> Pot { Pot { ..thick(id), weight_kg: 60 } }

// Pot a has just started a campaign, with b and c. The thin pot t is older than those, and due.
fn in_campaign() -> Works {
  var works = busy([0, 2])
  works.take_in([vat("a")])
  _ = works.push(2)
  works.take_in([thin("t"), vat("b"), vat("c")])
  expect works.push() == "a"
  works
}

test "later arrivals fill a campaign's spare room, but don't join it" {
  var works = in_campaign()
  works.take_in([vat("d"), thick("e")])
  expect works.push(4) == "b+e c t d"
}

test "a campaign has the pots that were damp when it started" {
  var works = busy([0, 1])
  works.take_in([vat("a"), thin("s", 100), thin("t", 100)])
  works.take_in([vat("b")], 3.0)
  expect works.push(2) == "s a"
  works.apply(reading("b", 1.0))
  expect works.push(2) == "b t"
}

test "a band with no hold has no campaigns" {
  var works = busy([1, 0])
  works.take_in([vat("a"), thin("t"), vat("b")])
  expect works.push(3) == "a t b"
}

test "a campaign ends at the first push that takes none of its pots" {
  var works = in_campaign()
  works.apply(order([]))
  works.apply(:pushed)
  expect works.push(3) == "t b c"
}

test "a pot that's withdrawn and added again has left its campaign" {
  var works = in_campaign()
  works.apply(:withdrawn(Withdrawn { pot: "b" }))
  works.take_in([vat("b")])
  expect works.push(3) == "c t b"
}

test "a campaign outlasts a restart, but not new holds" {
  var works = in_campaign()
  (kiln, expected) = each((holding([0, 2]), "b c t"), (holding([0, 1]), "t b c"))
  works.apply(:started(kiln))
  for id in ["t", "b", "c"] { works.apply(reading(id, 1.0)) }
  expect works.push(3) == expected
}

fn Works.rush(edit self, ids: [PotId]) {
  for pot in ids { @apply(:rushed(Rushed { pot })) }
}

test "only a waiting pot is rushed, and only once" {
  var works = sample()
  works.apply(order(["a"]))
  works.rush(["d", "b", "c"])
  expect works.rush([each("a", "z")]) fails Mismatch(:not_waiting)
  expect works.rush(["d"]) fails Mismatch(:rushed_twice)
  expect works.rushed.keys() == ["d", "b", "c"] and works.waiting.keys() == ["b", "c", "d"]
}

test "a rush outlasts a restart and any new settings" {
  var works = sample()
  works.rush(["d", "a"])
  works.apply(:started(each(small_kiln(), holding([1, 2]), Kiln {
    ..small_kiln(),
    car_weight_kg: 1,
  })))

  expect works.rushed.keys() == ["d", "a"]
}

test "a rush ends when its pot leaves the line, and the others keep their order" {
  var works = sample()
  works.apply(:arrived(thin("e", 101)))
  works.rush(["e", "b", "a", "d", "c"])
  works.apply(old_turning_away("e", :too_heavy))
  works.apply(:withdrawn(Withdrawn { pot: "b" }))
  works.apply(order(["a"]))
  works.take_in([thin("b"), thin("e")])
  expect works.rushed.keys() == ["d", "c"]
}

test "rushed pots lead in the order of their rushes, and the rest keep theirs" {
  var works = busy([0, 0])
  works.take_in([thin("a", 30), thick("b"), thin("c", 30), thick("d")])
  works.take_in([thin("e", 20), thin("f", 60), thin("g", 50)])
  works.rush(["g", "d", "f", "e"])
  expect works.push(3) == "g+e+a d+b f+c"
}

test "a rushed pot that isn't ready holds up no other, and goes first once it is" {
  var works = busy([0, 0])
  works.take_in([thin("a", 100), thin("b", 100), thin("c", 100)])
  works.apply(:arrived(thick("d")))
  if each(false, true) { works.apply(reading("d", 2.1)) }
  works.rush(["d", "c"])
  expect works.push(2) == "c a"
  works.apply(reading("d", 2.0))
  expect works.push(2) == "d b"
}

test "a rushed pot that doesn't fit stays out, even with a pass" {
  var works = sample()
  works.apply(:started(Kiln { ..small_kiln(), wall_bands_mm: [1, 15] }))
  works.take_in([thin("e", 101)])
  for id in ["a", "d"] { works.apply(reading(id, 1.0)) }
  works.rush(["d", "e"])
  expect works.push(2) == "a -" and works.rushed.keys() == ["d", "e"]
}

test "a rushed car starts no campaign, and counts towards holds" {
  var works = busy([0, 2])
  works.take_in([vat("a"), vat("b"), thin("s", 100), thin("t", 100)])
  works.rush(["b"])
  expect works.push(4) == "b s a t"
}

test "a rushed car doesn't end a campaign, whichever band it has" {
  var works = in_campaign()
  works.take_in([vat("d"), thin("u", 100)])
  works.rush(["u", "d"])
  expect works.push(5) == "u d b c t"
}

// No pot is turned away today, but old journals have this event and still have to be read.
fn old_turning_away(pot: PotId, reason: Misfit) -> Event {
  :turned_away(TurnedAway { pot, reason })
}

test "a pot that an old journal turned away may come again, and needs a new check" {
  var works = sample()
  for event in [:arrived(thin("e", 101)), reading("e", 1.0), old_turning_away("e", :too_heavy)] {
    works.apply(event)
  }

  works.apply(:arrived(thin("e")))
  expect works.next_load() == ["a", "c"]
}

test "an old journal is only believed if the pot that it turned away didn't fit, and says why" {
  var works = sample()
  works.apply(:arrived(thin("e", 101)))
  expect works.apply(old_turning_away("a", each(Misfit.all))) fails Mismatch(:wrong_reason)
  expect works.apply(old_turning_away("e", :too_wide)) fails Mismatch(:wrong_reason)
  expect works.apply(old_turning_away("z", :too_heavy)) fails Mismatch(:not_waiting)
}

// Runs README.md's month, in which a pot arrives every 144 seconds and every 50th is thick. Returns
// how many are fired, and the most hours that a thin and a thick one took from arriving to leaving.
fn month(hold: Hold) -> (Int, Int, Int) {
  zones: List<Zone> = [Zone { name: "fire", positions: 40, seconds: [10m, 20m] }]
  var works = Works(Kiln { ..holding([0, hold]), zones })
  var now = 0s, fired = 0, longest = [0s, 0s]
  while now < 30 * 24h {
    while 144s * works.arrivals <= now {
      id: PotId = "{works.arrivals}"
      works.take_in([
        Pot { ..thin(id, 20), wall_mm: if works.arrivals % 50 == 49 { 16 } else { 15 } },
      ])
    }

    for item in works.tunnel.train[39].load {
      number = item.pot.id.to_int() else panic("the id is a number")
      edit most = longest[Int(number % 50 == 49)]
      most = max(most, now - 144s * number)
      fired += 1
    }

    _ = works.push()
    now += works.tunnel.pace()
  }

  (fired, longest[0].round_up(1h) / 1h, longest[1].round_up(1h) / 1h)
}

test "holds pay off in a busy month, as README.md's table says" {
  set_time_limit(120s)
  expect [0, 40, 100, 200, 400].map(hold => month(hold))
    == [(11758, 251, 251), (16641, 56, 55), (16777, 55, 54), (17465, 24, 54), (17737, 16, 87)]
}
