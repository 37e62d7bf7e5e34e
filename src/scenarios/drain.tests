// Draining the tunnel.
import server/scenarios {
  Peers, becomes_true, read_file, remove_file, run_command, set_peer, start_command, wait,
  write_file,
}
import ../journals { PotSizes, dry, push_of, started }
import ../main { with_works }
import ../plant { Plant, RealKiln, RealZone }
import ../samples { short_kiln_json }
import ./drawn { Tenths }
import ./helpers {
  build, deliver, expect_rushed, journal_pushes, refusal, thick, whole_seconds_stood, write_journal,
}

with Peers = Plant {}

test "a drain fires what's inside, and leaves the other pots for the next run" with scenarios {
  with_works(() => {
    deliver("a", thick)
    deliver("b")
    worker = start_command("run w")
    wait(10s)
    expect run_command("drain w").exit_code == 0
    deliver("c")
    expect worker.wait_for_exit(3m) == 0
    expect worker.stderr().ends_with("pot a is fired\nthe tunnel is drained\n")
    expect Peers.train() == "a - - - -" and whole_seconds_stood() == [30, 30, 20, 40]

    _ = start_command("run w")
    wait(10s)
    expect Peers.train() == "a - - - - b+c"
  })
}

test "a drain goes on after a restart" with scenarios {
  with_works(() => {
    deliver("a", thick)
    deliver("b")
    worker = start_command("run w")
    wait(10s)
    expect run_command("drain w").exit_code == 0
    wait(40s)
    worker.signal(:kill)
    expect run_command("run w").exit_code == 0
    expect Peers.train() == "a - - - -"
  })
}

test "a drain that's called off lets the waiting pots in" with scenarios {
  with_works(() => {
    deliver("a", thick)
    deliver("b")
    worker = start_command("run w")
    wait(10s)
    expect run_command("drain w").exit_code == 0
    wait(40s)
    remove_file("w/drain")
    wait(5m)
    expect Peers.train() == "a - b - - - -" and worker.exit_code() is none
  })
}

test "the tunnel rests when a drain is called off during its last push" with scenarios {
  with_works(() => {
    Peers.push_time = 20s
    deliver("a")
    worker = start_command("run w")
    wait(10s)
    expect run_command("drain w").exit_code == 0
    expect becomes_true(5m, () => Peers.cars.size == 5)
    remove_file("w/drain")
    wait(5m)
    expect Peers.train() == "a - - - -" and worker.exit_code() is none
  })
}

test "a drain of an empty tunnel moves nothing, and one of the wrong folder fails" with scenarios {
  with_works(() => {
    expect run_command("drain .") == refusal(`"./kiln.json": no such file or folder`)
    expect run_command("drain w").exit_code == 0
    expect run_command("run w").exit_code == 0 and Peers.train() == ""
  })
}

fn expect_drain_out_of_step(latest: Int) {
  ended = run_command("run w")
  expect ended.exit_code == 1 and not ended.stderr.contains("drained")
  expect ended.stderr.contains("number {latest}, doesn't match the journal")
  expect read_file("w/drain") is not none
}

test "a drain fails if an old journal, or none, hides a pot that's in the fire" with scenarios {
  with_works(() => {
    deliver("urn")
    worker = start_command("run w")
    wait(1s)
    earlier = read_file("w/journal") else panic("the worker has started")
    wait(16s)
    worker.signal(:kill)

    if each(false, true) { write_file("w/journal", earlier) } else { remove_file("w/journal") }
    expect run_command("drain w").exit_code == 0
    expect_drain_out_of_step(2)
    expect Peers.train() == "urn -"
  })
}

type LostLines = Int where 0 <= it <= 16

test "whatever the journal has lost, a drain succeeds just if it ends in step with an empty kiln" (
  seconds_run: Tenths,
  lost: LostLines,
) with scenarios {
  set_time_limit(120s)
  with_works(() => {
    build(RealKiln { zones: [RealZone { positions: 2, needs: [2s, 2s] }] })
    deliver("a")
    deliver("b", thick)
    worker = start_command("run w")
    wait(3s + 1s * seconds_run)
    worker.signal(:kill)

    lines = (read_file("w/journal") else "").lines().map(line => "{line}\n")
    write_file("w/journal", lines.first_items(max(lines.size - lost, 0)).join(""))
    write_file("w/drain", "")
    ended = run_command("run w")

    is_drained = Peers.is_empty() and journal_pushes() == Peers.cars.size
    expect ended.exit_code == Int(not is_drained)
    expect ended.stderr.contains("doesn't match the journal") == not is_drained
    expect (read_file("w/drain") is none) == is_drained
  })
}

test "a drain moves nothing, and only succeeds if the pusher's latest push is the journal's last"
    with scenarios {
  with_works(() => {
    write_file("w/kiln.json", short_kiln_json(400))
    firing = dry("jar", PotSizes("10", 900, 10)) + push_of("jar") + push_of("") + push_of("")
    write_journal(started(short_kiln_json(400)) + firing)
    write_file("w/drain", "")

    (latest, has_pot) = (each(0..=5), each(false, true))
    Peers.cars = List.filled(latest, if has_pot { ["urn"] } else { [] })
    if latest == 3 and not has_pot {
      expect run_command("run w").exit_code == 0
    } else {
      expect_drain_out_of_step(latest)
    }

    expect Peers.cars.size == latest
  })
}

test "a drain waits for the pusher's word, and commands are answered meanwhile" with scenarios {
  with_works(() => {
    deliver("a")
    worker = start_command("run w")
    wait(1s)
    set_peer("pusher", each(:status(503), :stall, :down))
    expect run_command("drain w").exit_code == 0
    wait(1m)
    expect worker.exit_code() is none and worker.stderr().contains("hasn't named its latest push")
    expect_rushed("a")

    set_peer("pusher", :ok)
    expect worker.wait_for_exit(20s) == 0 and Peers.train() == ""
  })
}

test "a drain that's called off while the pusher is asked leaves no answer for the next"
    with scenarios {
  with_works(() => {
    set_peer("pusher", :slow(4s))
    write_file("w/drain", "")
    worker = start_command("run w")
    wait(1s)
    remove_file("w/drain")
    is_fired = each(false, true)
    if is_fired { deliver("a") }
    wait(10s)

    if not is_fired { Peers.cars.push(["by-hand"]) }
    write_file("w/drain", "")
    expect worker.wait_for_exit(2m) == Int(not is_fired)
    expect Peers.train() == if is_fired { "a - - - -" } else { "by-hand" }
  })
}

test "whatever fails during a drain, it loads nothing and only ends when the pots are out"
    with scenarios {
  set_time_limit(120s)
  with_works(() => {
    build(RealKiln { zones: [RealZone { positions: 2, needs: [3s, 4s] }] })
    deliver("a", thick)
    deliver("b")
    first = start_command("run w")
    wait(6s)
    first.signal(:kill)
    expect run_command("drain w").exit_code == 0

    ended = simulate(() => run_command("run w"))
    if ended.exit_code == 0 { expect read_file("w/drain") is none }
    if read_file("w/drain") is not none { expect run_command("run w").exit_code == 0 }
    expect Peers.train() == "a - -"
    expect run_command("history w a").stdout.ends_with(" fired\n")
  })
}
