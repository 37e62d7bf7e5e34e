// Moisture checks, and whose turn it is at the meter.
import sim
import server/scenarios {
  Peers, becomes_true, run_command, set_peer, start_command, wait, write_file,
}
import ../journals { PotSizes, arrived, started }
import ../main { with_works }
import ../plant { Plant, RealKiln, RealPot, RealZone }
import ../samples { short_kiln_json }
import ./drawn { HalfSeconds }
import ./helpers {
  Stop, build, deliver, expect_all_fired, expect_rushed, expect_withdrawn, stop_by, story_of, thick,
  write_journal,
}

with Peers = Plant {}

test "a damp pot waits for a later check, and an oversized one for new settings" with scenarios {
  with_works(() => {
    deliver("a", RealPot { damp_checks: 2 })
    deliver("b", RealPot { kg: 101 })
    worker = start_command("run w")
    wait(119s)
    expect Peers.train() == "" and Peers.passed.is_empty()
    wait(10s)
    expect Peers.train() == "a"
    expect worker.stderr().contains("pot b waits for settings that fit it: it's too heavy")
    expect story_of("b") == ["arrived: 101 kg, 100 cm2, wall 15 mm"]
  })
}

test "a pot that got wet while the worker was stopped waits for a new pass" with scenarios {
  with_works(() => {
    deliver("a", thick)
    deliver("b")
    deliver("c")
    worker = start_command("run w")
    wait(10s)
    expect Peers.train() == "a" and Peers.passed.has("b")
    stop_by(each(Stop.all), worker)

    // With a slow meter, push 2 comes due before any new reading, and b passes just before push 7.
    Peers.soak("b")
    is_meter_slow = each(false, true)
    if is_meter_slow { set_peer("meter", :slow(43s)) }
    _ = start_command("run w")
    wait(10m)
    expect Peers.train() == if is_meter_slow { "a - c - - - b - - - -" } else { "a c - b - - - -" }
    expect_all_fired()

    story = run_command("history w b").stdout.lines()
    readings = story.filter_map(line => line.cut_text("moisture ").1)
    expect readings == ["2%: passed", "3%: too damp", "2%: passed"]
  })
}

test "four pots are checked at a time" with scenarios {
  with_works(() => {
    for id in "a b c d e".words() { deliver(id) }
    set_peer("meter", :slow(10s))
    worker = start_command("run w")
    wait(15s)
    expect worker.stderr().count(" is dry") == 4
  })
}

test "a meter that hangs doesn't hold up the train" with scenarios {
  with_works(() => {
    deliver("a")
    _ = start_command("run w")
    wait(2s)
    set_peer("meter", :stall)
    deliver("b")
    wait(1m)
    expect Peers.train() == "a - - - -"
    set_peer("meter", :ok)
    wait(5m)
    expect Peers.entered.has("b")
  })
}

test "pots that the meter can't find don't shut out the others" with scenarios {
  with_works(() => {
    for id in "v w x y z".words() { deliver(id) }
    Peers.pots.clear()
    wait(1s)
    deliver("a")
    worker = start_command("run w")
    wait(15s)
    expect worker.stderr().count(" is dry") == 1
  })
}

test "a meter that's down is called only four times in each pause, after each pot's first try"
    with scenarios {
  with_works(() => {
    for id in "a b c d e f g h i j k l".words() { deliver(id) }
    Peers.pots.clear()
    worker = start_command("run w")
    wait(15s)
    expect worker.stderr().count("couldn't be checked") == 12 + 4 + 4
  })
}

test "pots that have gone missing don't hold up a new one" with scenarios {
  with_works(() => {
    for index in 0..100 { deliver("gone{index}") }
    Peers.pots.clear()
    _ = start_command("run w")
    wait(10s)
    deliver("a")
    wait(10s)
    expect Peers.train() == "a"
  })
}

type MissingPots = Int where 1 <= it <= 40

test "however many checks keep failing, a new pot is checked soon, and so is one that turns up" (
  missing: MissingPots,
  search: HalfSeconds,
) with scenarios {
  set_time_limit(120s)
  with_works(() => {
    for index in 0..missing { deliver("gone{index}") }
    Peers.pots.clear()
    Peers.search_time = 500ms * search
    _ = start_command("run w")
    expect becomes_true(10m, () => Peers.searched_for.size == missing)

    // It may have to wait for the checks that are under way, and for those that are next in line.
    deliver("a")
    expect becomes_true(Peers.search_time * 2 + 2s, () => Peers.passed.has("a"))

    Peers.pots["gone0"] = RealPot {}
    expect becomes_true(10m, () => Peers.entered.has("gone0"))
  })
}

test "a check that's no longer wanted doesn't reach the meter, or hold up the next" with scenarios {
  with_works(() => {
    // The first four keep the meter busy while the others are withdrawn.
    line = "w x y z gone1 a gone2 gone3 gone4 gone5 b"
    write_journal(started(short_kiln_json(400)) + arrived(line, PotSizes("10", 100, 10)))
    for id in line.words() { Peers.pots[id] = RealPot {} }
    Peers.check_time = 10s
    _ = start_command("run w")
    wait(1s)
    for number in 1..=5 { expect_withdrawn("gone{number}") }
    wait(10s)
    expect Peers.asked_for.sorted() == ["a", "b", "w", "x", "y", "z"]
    wait(10s)
    expect Peers.passed.size == 6 and Peers.searched_for.is_empty()
  })
}

test "the meter gets no new call for withdrawn pots, and they hold up no other" with scenarios {
  with_works(() => {
    broken = List.filled_by(12, index => "broken{index}")
    for id in broken { deliver(id) }
    deliver("late")
    Peers.pots.clear()
    deliver("damp", RealPot { damp_checks: 9 })
    worker = start_command("run w")
    wait(7s)
    for id in broken + ["damp"] { expect_withdrawn(id) }

    Peers.pots["late"] = RealPot {}
    Peers.searched_for.clear()
    expect becomes_true(6s, () => Peers.passed.has("late"))
    wait(3m)
    expect Peers.searched_for.is_empty() and worker.stderr().contains("pot damp is withdrawn\n")
  })
}

test "a rushed pot is checked first after a start, and goes in when plan said" with scenarios {
  with_works(() => {
    build(RealKiln { zones: [RealZone { positions: 1, needs: [1s, 1s] }] })
    ids = List.filled_by(40, index => "p{index}") + ["urn"]
    for id in ids { deliver(id, RealPot { kg: 100 }) }
    first = start_command("run w")
    wait(3s)
    first.signal(:kill)
    expect_rushed("urn")
    expect run_command("plan w").stdout.starts_with("push 1 after 0s: in urn;")

    Peers.check_time = 1s
    _ = start_command("run w")
    wait(6.5s)
    expect Peers.train() == "urn"
  })
}

type LinePlace = Int where 0 <= it <= 13
type FewPlaces = List<LinePlace> where it.size <= 6

// Each check takes ten seconds, so the meter works in rounds of four. Before each round, some pots
// are rushed. For the first that's before the start, and for the others at the last moment.
test "the meter's turns go to rushed pots in their order, and then to the rest in theirs" (
  rushes: [FewPlaces; 4],
  damp: FewPlaces,
  misfit: LinePlace,
) with scenarios {
  set_time_limit(120s)
  sim.set_max_delay(0ms)
  with_works(() => {
    ids = List.filled_by(14, place => "p{place}")
    arrivals = ids.flat_map(
      id => arrived(id, PotSizes(if id == ids[misfit] { "401" } else { "10" }, 100, 10))
    )
    write_file("w/kiln.json", short_kiln_json(400))
    write_journal(started(short_kiln_json(400)) + arrivals)
    for place, id in ids {
      Peers.pots[id] = RealPot { damp_checks: Int(damp.has(place)) }
    }

    Peers.check_time = 10s

    var rushed_ids = List<Text>(), expected = List<Text>(), next_round = Clock.monotonic()
    for round, places in rushes {
      for place in places {
        expect_rushed(ids[place])
        rushed_ids.push_unique(ids[place])
      }

      if round == 0 {
        _ = start_command("run w")
        next_round = Clock.monotonic()
      }

      for id in rushed_ids + ids {
        if id != ids[misfit] and expected.size < 4 * (round + 1) { expected.push_unique(id) }
      }

      next_round += 10s
      wait(next_round - 500ms - Clock.monotonic())
      expect Peers.asked_for.sorted() == expected.sorted()  // A round's calls come in any order.
    }
  })
}

test "rushed pots get the next free turns ahead of failed checks too" with scenarios {
  with_works(() => {
    for index in 0..12 { deliver("gone{index}") }
    Peers.pots.clear()
    Peers.search_time = 10s
    Peers.check_time = 10s
    _ = start_command("run w")
    wait(each(22s, 32s, 42s))
    for id in "a b c d e f g h".words() { deliver(id) }
    wait(3s)

    rushed_ids: List<Text> = ["e", "f", "g", "h"]
    for id in rushed_ids { expect_rushed(id) }
    Peers.asked_for.clear()
    wait(10s)
    expect Peers.asked_for.sorted() == rushed_ids

    // No failed check is forgotten, and no pot is checked twice for having been rushed.
    wait(1m)
    expect Set.of(Peers.asked_for).size == 20 and Peers.asked_for.count(id => id.size == 1) == 8
  })
}

test "a rush brings on neither the recheck of a damp pot nor the retry of a failed check"
    with scenarios {
  with_works(() => {
    is_damp = each(false, true)
    deliver("urn", RealPot { damp_checks: 1 })
    if not is_damp { Peers.pots.clear() }
    _ = start_command("run w")
    wait(1s)
    expect_rushed("urn")
    wait(1s)
    expect Peers.asked_for == ["urn"]

    // These fill the meter for three rounds. A recheck waits for them all, and a retry for one.
    Peers.asked_for.clear()
    Peers.check_time = 40s
    for index in 0..12 { deliver("p{index}") }
    wait(125s)
    expect Peers.asked_for.find("urn") is some(at) and at / 4 == if is_damp { 3 } else { 1 }
  })
}
