// These tests run the real main on a simulated machine.
import sim
import server/scenarios {
  Peers, check_all_or_nothing, check_concurrent, main_host, move_clock, peer_address, power_loss,
  read_file, run_command, set_peer, start_command, wait, write_file,
}
import ./journals { PotSizes, arrived, dry, journal_text, push_of, rushed, started, withdrawn }
import ./plant { Plant, RealKiln, RealPot, RealZone }
import ./samples { short_kiln_json, small_kiln_json, with_holds }
import ./scenarios/drawn { DrawnKiln, DrawnPot, ShortHold, Tenths, UpTo3 }
import ./scenarios/helpers {
  Mood, Stop, add_and_check, add_command, build, build_with_holds, deliver, expect_all_fired,
  expect_rushed, expect_withdrawn, listed_as, ordered_pots, put_in_mood, refusal, rush_and_check,
  stop_by, stop_in_mid_push, story_of, thick, torn_line_note, whole_seconds_stood,
  withdraw_and_check, write_journal,
}

with Peers = Plant {}

// Runs a scene on a machine that has the program, and a small kiln's folder in w.
pub fn with_works(scene: fn()) {
  settings: [Str] = ["METER_URL={peer_address("meter")}", "PUSHER_URL={peer_address("pusher")}"]
  scenarios.run(
    main,
    autostart: false,
    settings: settings,
    files: [("w/kiln.json", small_kiln_json)],
    scene,
  )
}

test "whatever fails, every pot is fired once and for long enough" with scenarios {
  set_time_limit(120s)
  with_works(() => {
    deliver("a", thick)
    deliver("b")
    simulate(() => {
      worker = start_command("run w")
      wait(40s)
      worker.signal(:kill)
    })

    _ = start_command("run w")
    wait(3m)
    expect_all_fired()
  })
}

test "no arrival or order is lost to a disk that fails twice running, a restart and a power cut"
    with scenarios {
  set_time_limit(120s)
  with_works(() => {
    build(RealKiln { zones: [RealZone { positions: 1, needs: [20s, 20s] }] })
    deliver("a")
    changes_before_fault = each(0..=40)
    main_host().edit_disk(disk => { disk.failing_changes = [changes_before_fault, 0] })
    first = start_command("run w")
    wait(6s)
    if changes_before_fault == 40 { expect Peers.train() == "a" }  // So none is left out.
    first.signal(:kill)
    main_host().edit_disk(disk => { disk.failing_changes = [] })

    _ = start_command("run w")
    wait(6s)
    power_loss()
    _ = start_command("run w")
    wait(30s)
    expect_all_fired()
  })
}

type Step =
  | deliver(DrawnPot)
  | withdraw(nth_newest: UpTo3)
  | rush(nth_newest: UpTo3)
  | wait(Tenths)
  | kill
  | power_cut
  | rain  // The worker is killed, and the pots that aren't on a car get wet.
  | drain
  | jump_the_date

type Steps = List<Step> where it.size <= 16

fn work_a_day(steps: Steps) {
  for device in ["meter", "pusher"] { set_peer(device, :flaky(30), optional: true) }
  Peers.push_time = 2s
  var worker = start_command("run w")
  for index, step in steps {
    match step {
      :deliver(drawn) => deliver("p{index}", drawn.pot(Peers.kiln))
      :withdraw(nth) => withdraw_and_check(Peers.pots.keys().reversed().get(nth - 1) else "none")
      :rush(nth) => rush_and_check(Peers.pots.keys().reversed().get(nth - 1) else "none")
      :wait(tenths) => wait(6s * tenths)
      :kill => worker.signal(:kill)
      :power_cut => power_loss()
      :rain => {
        worker.signal(:kill)
        on_order = ordered_pots()
        for id in Peers.pots.keys() {
          if not Peers.entered.has(id) and not on_order.has(id) { Peers.soak(id) }
        }
      }
      :drain => { expect run_command("drain w").exit_code == 0 }
      :jump_the_date => move_clock(1h)
    }

    if worker.wait_for_exit(1s) is some(code) {
      expect code == if step is :kill | :power_cut | :rain { 137 } else { 0 }
      if code == 0 { expect Peers.is_empty() }
      worker = start_command("run w")
    }
  }

  for device in ["meter", "pusher"] { set_peer(device, :ok, optional: true) }
  for _ in 0..60 {
    wait(20s)
    if worker.exit_code() == 0 { worker = start_command("run w") }
    if run_command("status w").stdout.ends_with("fired: {Peers.pots.size}\n") { break }
  }

  expect_all_fired()
}

test "any day's work keeps the rules, with devices that often fail" (steps: Steps) with scenarios {
  set_time_limit(120s)
  with_works(() => work_a_day(steps))
}

test "a day's work keeps the rules in any kiln" (
  layout: DrawnKiln,
  pots: [DrawnPot; 3],
  steps: Steps,
) with scenarios {
  set_time_limit(120s)
  with_works(() => {
    kiln = layout.kiln()
    build(kiln)

    // With pots from the start, there's more often something in the tunnel when trouble comes.
    for index, pot in pots { deliver("early{index}", pot.pot(kiln)) }
    work_a_day(steps)
  })
}

// A command for one of two ids, which may come while the worker is stopped, and a pause after it.
data Chore { stop: Stop?, is_other_id: Bool, action: Action, pause: Tenths }

type Action = add_thin | add_thick | withdraw

fn do_chores(chores: [Chore]) {
  with_works(() => {
    var worker = start_command("run w")
    for chore in chores {
      if chore.stop is some(stop) { stop_by(stop, worker) }
      id = if chore.is_other_id { "b" } else { "a" }
      match chore.action {
        :add_thin => add_and_check(id, RealPot {})
        :add_thick => add_and_check(id, thick)
        :withdraw => withdraw_and_check(id)
      }

      if chore.stop is not none { worker = start_command("run w") }
      wait(500ms * (chore.pause - 1))
    }

    wait(4m)
    expect_all_fired()
    expect ["a", "b"].all(id => read_file("w/rejected/{id}.json") is none)
  })
}

test "the pots that are fired are just those that the commands accepted" (chores: [Chore; 6])
    with scenarios {
  set_time_limit(120s)
  do_chores(chores)
}

test "a kill and a later power cut leave no fired pot's ticket in rejected" with scenarios {
  do_chores([
    Chore { stop: none, is_other_id: false, action: :add_thick, pause: 3 },
    Chore { stop: :kill, is_other_id: true, action: :withdraw, pause: 3 },
    Chore { stop: none, is_other_id: true, action: :withdraw, pause: 10 },
    Chore { stop: none, is_other_id: false, action: :add_thin, pause: 1 },
    Chore { stop: none, is_other_id: false, action: :withdraw, pause: 1 },
    Chore { stop: :power_cut, is_other_id: false, action: :add_thin, pause: 1 },
  ])
}

test "a day's work strands no pot, whatever the holds" (
  holds: [ShortHold; 3],
  pots: [DrawnPot; 3],
  steps: Steps,
) with scenarios {
  set_time_limit(120s)
  with_works(() => {
    build_with_holds(RealKiln {}, holds)
    for index, pot in pots { deliver("early{index}", pot.pot(Peers.kiln)) }
    work_a_day(steps)
  })
}

test "a rushed pot goes in ahead of its hold, and starts no campaign" with scenarios {
  with_works(() => {
    write_journal(
      started(with_holds(short_kiln_json(400), "[0,100]"))
        + dry("jar", PotSizes("10", 900, 10))
        + push_of("jar")
        + dry("vat", PotSizes("250", 900, 35))
        + dry("bowl", PotSizes("10", 900, 10))
        + dry("urn", PotSizes("200", 900, 35))
        + dry("tub", PotSizes("150", 900, 35))
    )
    expect_rushed("urn")
    expect run_command("plan w").stdout.trim_end() == """
      push 2 after 1m0s: in urn tub; out none
      push 3 after 3m0s: in bowl; out jar
      push 4 after 5m0s: in none; out urn tub
      push 5 after 6m0s: in none; out bowl
      push 6 after 6m0s: in vat; out none
      push 7 after 8m0s: in none; out none
      push 8 after 10m0s: in none; out vat
      """
    expect run_command("rush w jar") == refusal("pot jar is on a car")
  })
}

test "rushed pots interrupt a campaign, and a second rush changes nothing" with scenarios {
  with_works(() => {
    write_journal(
      started(with_holds(short_kiln_json(400), "[0,100]"))
        + dry("urn vat tub", PotSizes("300", 900, 35))
        + push_of("urn")
        + dry("cup", PotSizes("10", 900, 10))
        + dry("jar pan", PotSizes("300", 900, 10))
    )
    for id in ["pan", "jar"] { expect_rushed(id) }
    before = read_file("w/journal")
    expect_rushed("pan")
    expect read_file("w/journal") == before
    expect run_command("plan w").stdout.trim_end() == """
      push 2 after 2m0s: in pan cup; out none
      push 3 after 4m0s: in jar; out urn
      push 4 after 5m0s: in vat; out pan cup
      push 5 after 7m0s: in tub; out jar
      push 6 after 9m0s: in none; out vat
      push 7 after 11m0s: in none; out tub
      """
    expect run_command("status w").stdout.trim_end() == """
      position 1, fire: urn (needs 2m0s)
      position 2, fire: empty
      rushed: pan jar
      ready: vat tub cup jar pan
      too damp: none
      to be checked: none
      fired: 0
      """
  })
}

test "rush refuses a pot that isn't waiting, and changes nothing" with scenarios {
  with_works(() => {
    deliver("unread")
    expect run_command("rush w unread") == refusal("pot unread is not waiting")
    expect read_file("w/journal") is none
    write_file("w/journal", "")
    expect run_command("rush w unread") == refusal("pot unread is not waiting")

    stop_in_mid_push()
    before = read_file("w/journal")
    (id, why) = each(
      ("vase", "on a car"),
      ("jar", "on a car"),
      ("old", "fired"),
      ("unread", "not waiting"),
      ("z", "not waiting"),
    )
    expect run_command("rush w {id}") == refusal("pot {id} is {why}")
    expect read_file("w/journal") == before and read_file("w/inbox/unread.json") is not none
  })
}

test "a rushed pot is on the next car, unless that's a drain's, and the stay goes on"
    with scenarios {
  with_works(() => {
    deliver("a", RealPot { ..thick, kg: 100 })
    deliver("b")
    deliver("c", thick)
    worker = start_command("run w")
    wait(10s)
    mood = each(Mood.all)
    put_in_mood(mood, worker)

    wait(10.5s)
    expect_rushed("c")
    if mood is :stopped { _ = start_command("run w") }
    wait(31s)
    expect Peers.train() == if mood is :draining { "a -" } else { "a c" }
    expect listed_as("rushed") == if mood is :draining { ["c"] } else { [] }
    expect whole_seconds_stood() == if mood is :stopped { [45] } else { [30] }
  })
}

test "a pot that's withdrawn and added again isn't rushed" with scenarios {
  with_works(() => {
    deliver("a")
    deliver("b", thick)
    _ = start_command("run w")
    wait(1s)
    expect_rushed("b")
    expect_withdrawn("b")
    add_and_check("b", thick)
    wait(20s)
    expect Peers.train() == "a b"
    expect story_of("b")[2..5] == ["rushed", "withdrawn", "arrived: 10 kg, 100 cm2, wall 16 mm"]
  })
}

test "a rush doesn't cut short the gathering" with scenarios {
  with_works(() => {
    deliver("a")
    _ = start_command("run w")
    wait(1s)
    expect_rushed("a")
    deliver("b")
    wait(6s)
    expect Peers.train() == "a+b"
  })
}

test "a rush outlasts settings that don't fit its pot, and a failed check" with scenarios {
  with_works(() => {
    set_peer("meter", :stall)
    deliver("a")
    deliver("urn", RealPot { kg: 80, damp_checks: 1 })
    first = start_command("run w")
    wait(1s)
    expect_rushed("urn")
    stop_by(each(Stop.all), first)

    set_peer("meter", :ok)
    write_file("w/kiln.json", RealKiln { kg: 40 }.settings())
    second = start_command("run w")
    wait(1m)
    expect Peers.train() == "a - - - -"
    expect listed_as("rushed") == ["urn"] and listed_as("doesn't fit") == ["urn"]
    second.signal(:kill)

    write_file("w/kiln.json", small_kiln_json)
    for id in ["b", "c", "d", "e"] { deliver(id, RealPot { ..thick, kg: 100 }) }
    _ = start_command("run w")
    wait(6m)
    expect Peers.train() == "a - - - - b c urn d e - - - -"
    expect_all_fired()
  })
}

test "a pot is rushed while the pusher hangs, and the ordered car stays as it is" with scenarios {
  with_works(() => {
    set_peer("pusher", :stall)
    deliver("a", thick)
    deliver("b")
    _ = start_command("run w")
    wait(7s)
    expect_rushed("b")
    expect run_command("rush w a") == refusal("pot a is on a car") and ordered_pots() == ["a"]
  })
}

// Pots a, b and c need a car each, and c gets the first that was ordered after it was rushed.
fn train_after_rush() -> Text {
  (before_rush, _) = (read_file("w/journal") else "").cut_text(`"type":"rushed"`)
  match before_rush.count("push_ordered") {
    0 => "c a b -"
    1 => "a c b -"
    else => "a b c -"
  }
}

test "when a push and a rush meet, the pot is on the first car that's ordered after it"
    with scenarios {
  set_time_limit(120s)
  with_works(() => {
    build(RealKiln { zones: [RealZone { positions: 1, needs: [3s, 3s] }] })
    for id in ["a", "b", "c"] { deliver(id, RealPot { kg: 100 }) }
    _ = start_command("run w")
    wait(4.5s)

    // The push comes due while rush is paused, before each of its file operations in turn.
    operation = each(1..=80)
    (_, paused) =
      sim.pause_at_file_operation(operation, 1s, () => expect_rushed("c"), _ => wait(900ms))
    if operation == 80 { expect paused is none }
    wait(15s)
    expect Peers.train() == train_after_rush()
  })
}

test "a rush takes turns with the other commands" with scenarios {
  set_time_limit(120s)
  with_works(() => {
    stop_in_mid_push()
    other = each("rush w urn", "rush w bowl", "withdraw w urn")
    check_concurrent("rush w urn", other, reads: ["status w"], busy: ["busy"])
  })
}

test "a rush happens completely or not at all" with scenarios {
  set_time_limit(120s)
  with_works(() => {
    stop_in_mid_push()
    check_all_or_nothing("rush w urn", reads: ["status w"])
  })
}

test "a repeated rush outlasts a power cut, even if the first failed and couldn't be taken back"
    with scenarios {
  with_works(() => {
    stop_in_mid_push()
    changes_before_fault = each(0..=10)
    main_host().edit_disk(disk => { disk.failing_changes = [changes_before_fault, 0] })
    first = run_command("rush w urn")
    if changes_before_fault == 10 { expect first.exit_code == 0 }  // So none is left out.
    main_host().edit_disk(disk => { disk.failing_changes = [] })

    expect_rushed("urn", torn_line_note())
    power_loss()
    expect listed_as("rushed") == ["urn"]
  })
}

test "whatever fails during a rush, the pot goes next if it exits 0, and the rest keep their order"
    with scenarios {
  set_time_limit(120s)
  with_works(() => {
    build(RealKiln { zones: [RealZone { positions: 1, needs: [1s, 1s] }] })
    for id in ["a", "b", "c"] { deliver(id, RealPot { kg: 100 }) }
    worker = start_command("run w")
    wait(500ms)
    ended = simulate(() => {
      result = run_command("rush w c")
      wait(1s)
      result
    })

    worker.signal(:kill)
    power_loss()
    if ended.exit_code == 0 { expect story_of("c").has("rushed") }
    _ = start_command("run w")
    wait(15s)
    expect Peers.train() == if story_of("c").has("rushed") { train_after_rush() } else { "a b c -" }
  })
}

// Returns a journal up to where urn and jar have arrived, and the entries of two more lines.
fn withdrawal_and_rush() -> (Text, Text, Text) {
  (
    journal_text(started(short_kiln_json(400)) + arrived("urn jar", PotSizes("10", 100, 10))),
    journal_text(withdrawn("urn")).trim_end(),
    journal_text(rushed("jar")).trim_end(),
  )
}

test "a damaged end that holds a whole entry stops every command, and nothing changes"
    with scenarios {
  with_works(() => {
    (start, withdrawal, rush) = withdrawal_and_rush()
    journal = start + each<Text>(
      "{withdrawal} {rush}\n",
      "{withdrawal[..withdrawal.size - 5]}######{rush}\n",
      withdrawal + "#".repeat(rush.size + 2),
    )

    write_file("w/journal", journal)
    deliver("jar")
    commands: List<Text> = [
      "run w", "status w", "plan w", "history w urn", "rush w urn", "withdraw w jar",
    ]
    for command in commands + [add_command("cup", thick)] {
      expect start_command(command).wait_for_exit(5s) == 1
      expect run_command(command) == refusal("line 4 of w/journal is damaged")
    }

    expect read_file("w/journal") == journal
    expect read_file("w/inbox/jar.json") is not none and read_file("w/inbox/cup.json") is none
  })
}

test "an entry that lacks only its newline is dropped, and the log counts the bytes"
    with scenarios {
  with_works(() => {
    (start, withdrawal, rush) = withdrawal_and_rush()
    write_file("w/journal", "{start}{withdrawal}\n{rush} ")
    expect run_command("status w").stdout.trim_end() == """
      position 1, fire: empty
      position 2, fire: empty
      ready: none
      too damp: none
      to be checked: jar
      fired: 0
      """

    worker = start_command("run w")
    wait(1s)
    expect worker.stderr().contains("dropping the journal's last 77 bytes")
  })
}
