// Withdrawing a pot.
import sim
import server/scenarios {
  CommandResult, Peers, check_all_or_nothing, check_concurrent, power_loss, read_file, run_command,
  set_disk_fault, set_peer, start_command, wait, write_file,
}
import ../journals { PotSizes, arrived, started }
import ../main { with_works }
import ../plant { Plant, RealKiln, RealPot, RealZone }
import ../samples { short_kiln_json }
import ./helpers {
  Mood, add_and_check, add_command, build, deliver, expect_all_fired, expect_withdrawn, is_waiting,
  listed_as, put_in_mood, refusal, stop_in_mid_push, story_of, thick, torn_line_note,
  whole_seconds_stood, withdraw_and_check, write_journal,
}

with Peers = Plant {}

test "withdraw refuses a pot that isn't waiting, and changes nothing" with scenarios {
  with_works(() => {
    expect run_command("withdraw w a") == refusal("pot a is not waiting")
    expect read_file("w/journal") is none

    stop_in_mid_push()
    before = read_file("w/journal")
    (id, why) =
      each(("vase", "on a car"), ("jar", "on a car"), ("old", "fired"), ("z", "not waiting"))
    deliver(if id == "z" { "y" } else { id })
    expect run_command("withdraw w {id}") == refusal("pot {id} is {why}")
    expect read_file("w/journal") == before
    expect id == "z" or read_file("w/inbox/{id}.json") is not none
  })
}

test "a withdrawal leaves the other pots and the train's stay alone" with scenarios {
  with_works(() => {
    deliver("a", thick)
    for id in ["b", "c", "d"] { deliver(id) }
    worker = start_command("run w")
    wait(10s)
    mood = each(Mood.all)
    put_in_mood(mood, worker)

    wait(10.5s)
    expect_withdrawn("c")
    expect listed_as("ready") == ["b", "d"]
    expect story_of("c")
      == ["arrived: 10 kg, 100 cm2, wall 15 mm", "moisture 2%: passed", "withdrawn"]
    if mood is :stopped { _ = start_command("run w") }
    wait(31s)
    expect Peers.train() == if mood is :draining { "a -" } else { "a b+d" }
    expect whole_seconds_stood() == if mood is :stopped { [45] } else { [30] }
  })
}

test "a pot is withdrawn while the pusher hangs, unless it's on the car" with scenarios {
  with_works(() => {
    set_peer("pusher", :stall)
    deliver("a", thick)
    deliver("b")
    _ = start_command("run w")
    wait(7s)
    expect_withdrawn("b")
    expect run_command("withdraw w a") == refusal("pot a is on a car")
  })
}

test "when the last ready pot is withdrawn, an empty kiln rests, and gathers anew" with scenarios {
  with_works(() => {
    deliver("a")
    _ = start_command("run w")
    wait(1s)
    expect_withdrawn("a")
    wait(each(2s, 1m))
    deliver("b")
    wait(4s)
    expect Peers.train() == ""
    wait(3s)
    expect Peers.train() == "b"
  })
}

test "a corrected pot goes to the back, and a reading of the old one doesn't count" with scenarios {
  with_works(() => {
    Peers.check_time = 20s
    deliver("a")
    deliver("b")
    _ = start_command("run w")
    wait(2s)
    expect_withdrawn("a")
    add_and_check("a", RealPot { kg: each(10, 20), damp_checks: 1 })
    wait(2s)
    expect listed_as("to be checked") == ["b", "a"]

    wait(3m)
    expect Peers.train() == "b - - - - a - - - -"
    expect story_of("a")[..5] == [
      "arrived: 10 kg, 100 cm2, wall 15 mm",
      "withdrawn",
      "arrived: {Peers.pots["a"].kg} kg, 100 cm2, wall 15 mm",
      "moisture 3%: too damp",
      "moisture 2%: passed",
    ]
  })
}

test "a pot that doesn't fit can be withdrawn, even with a mistake in kiln.json" with scenarios {
  with_works(() => {
    write_file("w/kiln.json", "")
    write_journal(
      started(short_kiln_json(400))
        + arrived("urn", PotSizes("80", 1, 1))
        + started(short_kiln_json(40))
    )
    expect_withdrawn("urn")
    expect listed_as("doesn't fit").is_empty()
  })
}

test "a pot is corrected by withdrawing it and adding it again" with scenarios {
  with_works(() => {
    stop_in_mid_push()
    expect_withdrawn("urn")
    expect run_command("status w").stdout.trim_end() == """
      push 4 is under way: vase
      position 1, fire: empty
      position 2, fire: jar (needs 1m0s)
      ready: bowl
      too damp: none
      to be checked: none
      fired: 1
      """
    expect run_command("add w urn --weight-kg 80 --floor-cm2 6400 --wall-mm 35") == CommandResult {}
    expect_withdrawn("urn")
    expect read_file("w/inbox/urn.json") is none
      and story_of("urn").count(line => line == "withdrawn") == 1
    expect run_command("withdraw w urn") == refusal("pot urn is not waiting")
  })
}

test "no ticket brings a withdrawn pot back, whatever its name and sizes" with scenarios {
  with_works(() => {
    deliver("a")
    if each(false, true) {
      first = start_command("run w")
      wait(1s)
      first.signal(:kill)
      deliver("a", each(RealPot {}, thick))
    }

    write_file("w/inbox/slip-7.json", `{"id":"a","weight_kg":10,"floor_cm2":100,"wall_mm":15}`)
    deliver("b")
    expect_withdrawn("a")
    _ = start_command("run w")
    wait(10s)
    expect Peers.train() == "b" and not is_waiting("a")
  })
}

test "an unread ticket is withdrawn during a drain, and leaves no history" with scenarios {
  with_works(() => {
    deliver("a")
    worker = start_command("run w")
    wait(10s)
    expect run_command("drain w").exit_code == 0
    wait(2s)
    deliver("b")
    expect_withdrawn("b")
    expect worker.wait_for_exit(2m) == 0 and read_file("w/inbox/b.json") is none
    expect run_command("history w b") == refusal("no pot b has arrived")
  })
}

test "when a push and a withdrawal meet, one wins, and the exit code says which" with scenarios {
  set_time_limit(120s)
  with_works(() => {
    deliver("a")
    _ = start_command("run w")
    wait(4.5s)

    // The push comes due while withdraw is paused, before each of its file operations in turn.
    operation = each(1..=110)
    (_, paused) =
      sim.pause_at_file_operation(operation, 1s, () => withdraw_and_check("a"), _ => wait(900ms))
    if operation == 110 { expect paused is none }
    wait(1m)
    expect_all_fired()
  })
}

test "commands that change the line at once take turns" with scenarios {
  set_time_limit(120s)
  with_works(() => {
    stop_in_mid_push()
    other = each<Text>("withdraw w urn", "withdraw w bowl", add_command("urn", thick))
    check_concurrent("withdraw w urn", other, reads: ["status w"], busy: ["busy"])
  })
}

test "a withdrawal happens completely or not at all" with scenarios {
  set_time_limit(120s)
  with_works(() => {
    stop_in_mid_push()
    check_all_or_nothing("withdraw w urn", reads: ["status w"])
  })
}

test "wherever the worker was killed, a withdrawal outlasts a power cut" with scenarios {
  set_time_limit(120s)
  with_works(() => {
    deliver("a")
    simulate(only: [:crash], () => {
      worker = start_command("run w")
      wait(500ms)
      worker.signal(:kill)
    })

    expect_withdrawn("a", if is_waiting("a") { torn_line_note() } else { "" })
    power_loss()
    _ = start_command("run w")
    wait(10s)
    expect Peers.train() == "" and not is_waiting("a")
  })
}

test "whatever fails during a withdrawal, the pot stays out if it exits 0, and no other is lost"
    with scenarios {
  set_time_limit(120s)
  with_works(() => {
    build(RealKiln { zones: [RealZone { positions: 1, needs: [1s, 1s] }] })
    for id in ["a", "b"] { deliver(id) }
    worker = start_command("run w")
    wait(500ms)
    ended = simulate(() => {
      result = run_command("withdraw w a")
      wait(1s)
      result
    })

    worker.signal(:kill)
    power_loss()
    if ended.exit_code == 0 or story_of("a").has("withdrawn") { Peers.take_away("a") }
    _ = start_command("run w")
    wait(15s)
    expect_all_fired()
  })
}

test "withdraw answers in time while a flood of tickets keeps a slow disk busy" with scenarios {
  with_works(() => {
    for index in 0..150 { deliver("p{index}") }
    set_peer("meter", :stall, optional: true)
    set_disk_fault(:slow(40ms))
    _ = start_command("run w")
    wait(2s)
    for id in ["p0", "p99"] { expect_withdrawn(id) }
    expect read_file("w/inbox/p98.json") is not none  // The flood isn't over.
  })
}

test "withdraw and rush give up in time if the worker is frozen in its turn" with scenarios {
  with_works(() => {
    deliver("a")
    set_disk_fault(:stalled("w/inbox"))
    _ = start_command("run w")
    wait(1s)
    command = start_command(each("withdraw w a", "rush w a"))
    expect command.wait_for_exit(5s) == 1 and command.stderr().contains("busy")
  })
}
