// Rushing a pot. Its turn at the meter is in moisture.tests.
import sim
import server/scenarios {
  Peers, check_all_or_nothing, check_concurrent, main_host, power_loss, read_file, run_command,
  set_peer, start_command, wait, write_file,
}
import ../journals { PotSizes, dry, push_of, started }
import ../main { with_works }
import ../plant { Plant, RealKiln, RealPot, RealZone }
import ../samples { short_kiln_json, small_kiln_json, with_holds }
import ./helpers {
  Mood, Stop, add_and_check, build, deliver, expect_all_fired, expect_rushed, expect_withdrawn,
  listed_as, ordered_pots, put_in_mood, refusal, stop_by, stop_in_mid_push, story_of, thick,
  torn_line_note, whole_seconds_stood, write_journal,
}

with Peers = Plant {}

test "a rushed pot goes in ahead of its hold, and starts no campaign" with scenarios {
  with_works(() => {
    write_journal(
      started(with_holds(short_kiln_json(400), "[0,100]"))
        + dry("jar", PotSizes("10", 900, 10))
        + push_of("jar")
        + dry("vat", PotSizes("250", 900, 35))
        + dry("bowl", PotSizes("10", 900, 10))
        + dry("urn", PotSizes("200", 900, 35))
        + dry("tub", PotSizes("150", 900, 35))
    )
    expect_rushed("urn")
    expect run_command("plan w").stdout.trim_end() == """
      push 2 after 1m0s: in urn tub; out none
      push 3 after 3m0s: in bowl; out jar
      push 4 after 5m0s: in none; out urn tub
      push 5 after 6m0s: in none; out bowl
      push 6 after 6m0s: in vat; out none
      push 7 after 8m0s: in none; out none
      push 8 after 10m0s: in none; out vat
      """
    expect run_command("rush w jar") == refusal("pot jar is on a car")
  })
}

test "rushed pots interrupt a campaign, and a second rush changes nothing" with scenarios {
  with_works(() => {
    write_journal(
      started(with_holds(short_kiln_json(400), "[0,100]"))
        + dry("urn vat tub", PotSizes("300", 900, 35))
        + push_of("urn")
        + dry("cup", PotSizes("10", 900, 10))
        + dry("jar pan", PotSizes("300", 900, 10))
    )
    for id in ["pan", "jar"] { expect_rushed(id) }
    before = read_file("w/journal")
    expect_rushed("pan")
    expect read_file("w/journal") == before
    expect run_command("plan w").stdout.trim_end() == """
      push 2 after 2m0s: in pan cup; out none
      push 3 after 4m0s: in jar; out urn
      push 4 after 5m0s: in vat; out pan cup
      push 5 after 7m0s: in tub; out jar
      push 6 after 9m0s: in none; out vat
      push 7 after 11m0s: in none; out tub
      """
    expect run_command("status w").stdout.trim_end() == """
      position 1, fire: urn (needs 2m0s)
      position 2, fire: empty
      rushed: pan jar
      ready: vat tub cup jar pan
      too damp: none
      to be checked: none
      fired: 0
      """
  })
}

test "rush refuses a pot that isn't waiting, and changes nothing" with scenarios {
  with_works(() => {
    deliver("unread")
    expect run_command("rush w unread") == refusal("pot unread is not waiting")
    expect read_file("w/journal") is none
    write_file("w/journal", "")
    expect run_command("rush w unread") == refusal("pot unread is not waiting")

    stop_in_mid_push()
    before = read_file("w/journal")
    (id, why) = each(
      ("vase", "on a car"),
      ("jar", "on a car"),
      ("old", "fired"),
      ("unread", "not waiting"),
      ("z", "not waiting"),
    )
    expect run_command("rush w {id}") == refusal("pot {id} is {why}")
    expect read_file("w/journal") == before and read_file("w/inbox/unread.json") is not none
  })
}

test "a rushed pot is on the next car, unless that's a drain's, and the stay goes on"
    with scenarios {
  with_works(() => {
    deliver("a", RealPot { ..thick, kg: 100 })
    deliver("b")
    deliver("c", thick)
    worker = start_command("run w")
    wait(10s)
    mood = each(Mood.all)
    put_in_mood(mood, worker)

    wait(10.5s)
    expect_rushed("c")
    if mood is :stopped { _ = start_command("run w") }
    wait(31s)
    expect Peers.train() == if mood is :draining { "a -" } else { "a c" }
    expect listed_as("rushed") == if mood is :draining { ["c"] } else { [] }
    expect whole_seconds_stood() == if mood is :stopped { [45] } else { [30] }
  })
}

test "a pot that's withdrawn and added again isn't rushed" with scenarios {
  with_works(() => {
    deliver("a")
    deliver("b", thick)
    _ = start_command("run w")
    wait(1s)
    expect_rushed("b")
    expect_withdrawn("b")
    add_and_check("b", thick)
    wait(20s)
    expect Peers.train() == "a b"
    expect story_of("b")[2..5] == ["rushed", "withdrawn", "arrived: 10 kg, 100 cm2, wall 16 mm"]
  })
}

test "a rush doesn't cut short the gathering" with scenarios {
  with_works(() => {
    deliver("a")
    _ = start_command("run w")
    wait(1s)
    expect_rushed("a")
    deliver("b")
    wait(6s)
    expect Peers.train() == "a+b"
  })
}

test "a rush outlasts settings that don't fit its pot, and a failed check" with scenarios {
  with_works(() => {
    set_peer("meter", :stall)
    deliver("a")
    deliver("urn", RealPot { kg: 80, damp_checks: 1 })
    first = start_command("run w")
    wait(1s)
    expect_rushed("urn")
    stop_by(each(Stop.all), first)

    set_peer("meter", :ok)
    write_file("w/kiln.json", RealKiln { kg: 40 }.settings())
    second = start_command("run w")
    wait(1m)
    expect Peers.train() == "a - - - -"
    expect listed_as("rushed") == ["urn"] and listed_as("doesn't fit") == ["urn"]
    second.signal(:kill)

    write_file("w/kiln.json", small_kiln_json)
    for id in ["b", "c", "d", "e"] { deliver(id, RealPot { ..thick, kg: 100 }) }
    _ = start_command("run w")
    wait(6m)
    expect Peers.train() == "a - - - - b c urn d e - - - -"
    expect_all_fired()
  })
}

test "a pot is rushed while the pusher hangs, and the ordered car stays as it is" with scenarios {
  with_works(() => {
    set_peer("pusher", :stall)
    deliver("a", thick)
    deliver("b")
    _ = start_command("run w")
    wait(7s)
    expect_rushed("b")
    expect run_command("rush w a") == refusal("pot a is on a car") and ordered_pots() == ["a"]
  })
}

// Pots a, b and c need a car each, and c gets the first that was ordered after it was rushed.
fn train_after_rush() -> Text {
  (before_rush, _) = (read_file("w/journal") else "").cut_text(`"type":"rushed"`)
  match before_rush.count("push_ordered") {
    0 => "c a b -"
    1 => "a c b -"
    else => "a b c -"
  }
}

test "when a push and a rush meet, the pot is on the first car that's ordered after it"
    with scenarios {
  set_time_limit(120s)
  with_works(() => {
    build(RealKiln { zones: [RealZone { positions: 1, needs: [3s, 3s] }] })
    for id in ["a", "b", "c"] { deliver(id, RealPot { kg: 100 }) }
    _ = start_command("run w")
    wait(4.5s)

    // The push comes due while rush is paused, before each of its file operations in turn.
    operation = each(1..=80)
    (_, paused) =
      sim.pause_at_file_operation(operation, 1s, () => expect_rushed("c"), _ => wait(900ms))
    if operation == 80 { expect paused is none }
    wait(15s)
    expect Peers.train() == train_after_rush()
  })
}

test "a rush takes turns with the other commands" with scenarios {
  set_time_limit(120s)
  with_works(() => {
    stop_in_mid_push()
    other = each("rush w urn", "rush w bowl", "withdraw w urn")
    check_concurrent("rush w urn", other, reads: ["status w"], busy: ["busy"])
  })
}

test "a rush happens completely or not at all" with scenarios {
  set_time_limit(120s)
  with_works(() => {
    stop_in_mid_push()
    check_all_or_nothing("rush w urn", reads: ["status w"])
  })
}

test "a repeated rush outlasts a power cut, even if the first failed and couldn't be taken back"
    with scenarios {
  with_works(() => {
    stop_in_mid_push()
    changes_before_fault = each(0..=10)
    main_host().edit_disk(disk => { disk.failing_changes = [changes_before_fault, 0] })
    first = run_command("rush w urn")
    if changes_before_fault == 10 { expect first.exit_code == 0 }  // So none is left out.
    main_host().edit_disk(disk => { disk.failing_changes = [] })

    expect_rushed("urn", torn_line_note())
    power_loss()
    expect listed_as("rushed") == ["urn"]
  })
}

test "whatever fails during a rush, the pot goes next if it exits 0, and the rest keep their order"
    with scenarios {
  set_time_limit(120s)
  with_works(() => {
    build(RealKiln { zones: [RealZone { positions: 1, needs: [1s, 1s] }] })
    for id in ["a", "b", "c"] { deliver(id, RealPot { kg: 100 }) }
    worker = start_command("run w")
    wait(500ms)
    ended = simulate(() => {
      result = run_command("rush w c")
      wait(1s)
      result
    })

    worker.signal(:kill)
    power_loss()
    if ended.exit_code == 0 { expect story_of("c").has("rushed") }
    _ = start_command("run w")
    wait(15s)
    expect Peers.train() == if story_of("c").has("rushed") { train_after_rush() } else { "a b c -" }
  })
}
