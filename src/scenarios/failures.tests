// Crashes, failing disks and damaged journals, and whole days of work in which anything may happen.
import server/scenarios {
  CommandResult, Peers, main_host, move_clock, power_loss, read_file, remove_file, run_command,
  set_peer, start_command, wait, write_file,
}
import ../journals { PotSizes, arrived, journal_text, rushed, started, withdrawn }
import ../main { with_works }
import ../plant { Plant, RealKiln, RealPot, RealZone }
import ../samples { short_kiln_json }
import ./drawn { DrawnKiln, DrawnPot, ShortHold, Tenths, UpTo3 }
import ./helpers {
  Stop, add_and_check, add_command, build, build_with_holds, deliver, expect_all_fired,
  ordered_pots, refusal, rush_and_check, stop_by, thick, withdraw_and_check,
}

with Peers = Plant {}

test "whatever fails, every pot is fired once and for long enough" with scenarios {
  set_time_limit(120s)
  with_works(() => {
    deliver("a", thick)
    deliver("b")
    simulate(() => {
      worker = start_command("run w")
      wait(40s)
      worker.signal(:kill)
    })

    _ = start_command("run w")
    wait(3m)
    expect_all_fired()
  })
}

test "no arrival or order is lost to a disk that fails twice running, a restart and a power cut"
    with scenarios {
  set_time_limit(120s)
  with_works(() => {
    build(RealKiln { zones: [RealZone { positions: 1, needs: [20s, 20s] }] })
    deliver("a")
    changes_before_fault = each(0..=40)
    main_host().edit_disk(disk => { disk.failing_changes = [changes_before_fault, 0] })
    first = start_command("run w")
    wait(6s)
    if changes_before_fault == 40 { expect Peers.train() == "a" }  // So none is left out.
    first.signal(:kill)
    main_host().edit_disk(disk => { disk.failing_changes = [] })

    _ = start_command("run w")
    wait(6s)
    power_loss()
    _ = start_command("run w")
    wait(30s)
    expect_all_fired()
  })
}

test "README.md's steps mend a mismatch, and fire the pots of a car that never went in"
    with scenarios {
  with_works(() => {
    Peers.cars = [[], []]
    deliver("urn", thick)
    deliver("jar")
    expect run_command("run w").stderr.contains("doesn't match the journal")

    write_file("old/journal", read_file("w/journal") else panic("the worker has run"))
    remove_file("w/journal")
    Peers.cars = []
    status = run_command("status old").stdout
    expect status.starts_with("push 1 is under way: urn\n") and status.contains("ready: jar\n")

    for id, pot in Peers.pots { expect run_command(add_command(id, pot)) == CommandResult {} }
    _ = start_command("run w")
    wait(5m)
    expect_all_fired()
  })
}

// Returns a journal up to where urn and jar have arrived, and the entries of two more lines.
fn withdrawal_and_rush() -> (Text, Text, Text) {
  (
    journal_text(started(short_kiln_json(400)) + arrived("urn jar", PotSizes("10", 100, 10))),
    journal_text(withdrawn("urn")).trim_end(),
    journal_text(rushed("jar")).trim_end(),
  )
}

test "a damaged end that holds a whole entry stops every command, and nothing changes"
    with scenarios {
  with_works(() => {
    (start, withdrawal, rush) = withdrawal_and_rush()
    journal = start + each<Text>(
      "{withdrawal} {rush}\n",
      "{withdrawal[..withdrawal.size - 5]}######{rush}\n",
      withdrawal + "#".repeat(rush.size + 2),
    )

    write_file("w/journal", journal)
    deliver("jar")
    commands: List<Text> = [
      "run w", "status w", "plan w", "history w urn", "rush w urn", "withdraw w jar",
    ]
    for command in commands + [add_command("cup", thick)] {
      expect start_command(command).wait_for_exit(5s) == 1
      expect run_command(command) == refusal("line 4 of w/journal is damaged")
    }

    expect read_file("w/journal") == journal
    expect read_file("w/inbox/jar.json") is not none and read_file("w/inbox/cup.json") is none
  })
}

test "an entry that lacks only its newline is dropped, and the log counts the bytes"
    with scenarios {
  with_works(() => {
    (start, withdrawal, rush) = withdrawal_and_rush()
    write_file("w/journal", "{start}{withdrawal}\n{rush} ")
    expect run_command("status w").stdout.trim_end() == """
      position 1, fire: empty
      position 2, fire: empty
      ready: none
      too damp: none
      to be checked: jar
      fired: 0
      """

    worker = start_command("run w")
    wait(1s)
    expect worker.stderr().contains("dropping the journal's last 77 bytes")
  })
}

type Step =
  | deliver(DrawnPot)
  | withdraw(nth_newest: UpTo3)
  | rush(nth_newest: UpTo3)
  | wait(Tenths)
  | kill
  | power_cut
  | rain  // The worker is killed, and the pots that aren't on a car get wet.
  | drain
  | jump_the_date

type Steps = List<Step> where it.size <= 16

fn work_a_day(steps: Steps) {
  for device in ["meter", "pusher"] { set_peer(device, :flaky(30), optional: true) }
  Peers.push_time = 2s
  var worker = start_command("run w")
  for index, step in steps {
    match step {
      :deliver(drawn) => deliver("p{index}", drawn.pot(Peers.kiln))
      :withdraw(nth) => withdraw_and_check(Peers.pots.keys().reversed().get(nth - 1) else "none")
      :rush(nth) => rush_and_check(Peers.pots.keys().reversed().get(nth - 1) else "none")
      :wait(tenths) => wait(6s * tenths)
      :kill => worker.signal(:kill)
      :power_cut => power_loss()
      :rain => {
        worker.signal(:kill)
        on_order = ordered_pots()
        for id in Peers.pots.keys() {
          if not Peers.entered.has(id) and not on_order.has(id) { Peers.soak(id) }
        }
      }
      :drain => { expect run_command("drain w").exit_code == 0 }
      :jump_the_date => move_clock(1h)
    }

    if worker.wait_for_exit(1s) is some(code) {
      expect code == if step is :kill | :power_cut | :rain { 137 } else { 0 }
      if code == 0 { expect Peers.is_empty() }
      worker = start_command("run w")
    }
  }

  for device in ["meter", "pusher"] { set_peer(device, :ok, optional: true) }
  for _ in 0..60 {
    wait(20s)
    if worker.exit_code() == 0 { worker = start_command("run w") }
    if run_command("status w").stdout.ends_with("fired: {Peers.pots.size}\n") { break }
  }

  expect_all_fired()
}

test "any day's work keeps the rules, with devices that often fail" (steps: Steps) with scenarios {
  set_time_limit(120s)
  with_works(() => work_a_day(steps))
}

test "a day's work keeps the rules in any kiln" (
  layout: DrawnKiln,
  pots: [DrawnPot; 3],
  steps: Steps,
) with scenarios {
  set_time_limit(120s)
  with_works(() => {
    kiln = layout.kiln()
    build(kiln)

    // With pots from the start, there's more often something in the tunnel when trouble comes.
    for index, pot in pots { deliver("early{index}", pot.pot(kiln)) }
    work_a_day(steps)
  })
}

test "a day's work strands no pot, whatever the holds" (
  holds: [ShortHold; 3],
  pots: [DrawnPot; 3],
  steps: Steps,
) with scenarios {
  set_time_limit(120s)
  with_works(() => {
    build_with_holds(RealKiln {}, holds)
    for index, pot in pots { deliver("early{index}", pot.pot(Peers.kiln)) }
    work_a_day(steps)
  })
}

type Action = add_thin | add_thick | withdraw

// A command for one of two ids, which may come while the worker is stopped, and a pause after it.
data Chore { stop: Stop?, is_other_id: Bool, action: Action, pause: Tenths }

fn do_chores(chores: [Chore]) {
  with_works(() => {
    var worker = start_command("run w")
    for chore in chores {
      if chore.stop is some(stop) { stop_by(stop, worker) }
      id = if chore.is_other_id { "b" } else { "a" }
      match chore.action {
        :add_thin => add_and_check(id, RealPot {})
        :add_thick => add_and_check(id, thick)
        :withdraw => withdraw_and_check(id)
      }

      if chore.stop is not none { worker = start_command("run w") }
      wait(500ms * (chore.pause - 1))
    }

    wait(4m)
    expect_all_fired()
    expect ["a", "b"].all(id => read_file("w/rejected/{id}.json") is none)
  })
}

test "the pots that are fired are just those that the commands accepted" (chores: [Chore; 6])
    with scenarios {
  set_time_limit(120s)
  do_chores(chores)
}

test "a kill and a later power cut leave no fired pot's ticket in rejected" with scenarios {
  do_chores([
    Chore { stop: none, is_other_id: false, action: :add_thick, pause: 3 },
    Chore { stop: :kill, is_other_id: true, action: :withdraw, pause: 3 },
    Chore { stop: none, is_other_id: true, action: :withdraw, pause: 10 },
    Chore { stop: none, is_other_id: false, action: :add_thin, pause: 1 },
    Chore { stop: none, is_other_id: false, action: :withdraw, pause: 1 },
    Chore { stop: :power_cut, is_other_id: false, action: :add_thin, pause: 1 },
  ])
}
