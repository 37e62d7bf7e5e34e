// Loading cars and timing pushes, with and without holds.
import sim
import server/scenarios {
  Peers, becomes_true, move_clock, remove_file, run_command, set_peer, start_command, wait,
  write_file,
}
import ../main { with_works }
import ../plant { Plant, RealKiln, RealPot, RealZone }
import ../samples { short_kiln_json }
import ./drawn { DrawnKiln, DrawnPot }
import ./helpers {
  Stop, add_holds, build, deliver, expect_all_fired, expect_prompt, expect_withdrawn, listed_as,
  ordered_pots, refusal, stop_by, thick, whole_seconds_stood,
}

with Peers = Plant {}

test "similar pots share a car, thick ones set the pace, and empty cars follow" with scenarios {
  with_works(() => {
    _ = start_command("run w")
    deliver("a")
    deliver("b", thick)
    wait(2s)
    deliver("c")
    wait(4m)
    expect Peers.train() == "a+c b - - - -"
    expect whole_seconds_stood() == [10, 30, 30, 20, 40]

    // The kiln has stopped, and gathers pots again before it starts.
    deliver("d")
    wait(3s)
    deliver("e")
    wait(5s)
    expect Peers.train() == "a+c b - - - - d+e"
  })
}

test "a stay is timed from the end of a slow push, whatever the date does" with scenarios {
  with_works(() => {
    Peers.push_time = 20s
    deliver("a")
    _ = start_command("run w")
    wait(30s)
    move_clock(each(-24h, 24h))
    wait(3m)
    expect whole_seconds_stood() == [10, 10, 20, 10]
  })
}

test "a push that was ordered before a restart still goes in, on the passes that it had"
    with scenarios {
  with_works(() => {
    set_peer("pusher", :status(503))
    deliver("a")
    worker = start_command("run w")
    wait(10s)
    worker.signal(:kill)
    expect Peers.train() == "" and ordered_pots() == ["a"]

    set_peer("pusher", :ok)
    set_peer("meter", :stall, optional: true)
    _ = start_command("run w")
    wait(1m)
    expect Peers.train() == "a - - - -"
  })
}

test "the worker stops if someone else has moved the train" with scenarios {
  with_works(() => {
    Peers.cars.push([])
    deliver("a")
    for _ in 0..2 {
      ended = run_command("run w")
      expect ended.exit_code == 1 and ended.stderr.contains("doesn't match the journal")
    }

    expect Peers.train() == "-"
  })
}

test "a second worker is refused" with scenarios {
  with_works(() => {
    _ = start_command("run w")
    wait(1s)
    expect run_command("run w") == refusal("another worker is feeding this kiln")
  })
}

test "a hold delays no push, and its pot goes in soon after the tunnel empties" with scenarios {
  with_works(() => {
    add_holds("[0, 100]")
    deliver("a")
    _ = start_command("run w")
    wait(7s)
    deliver("b", thick)
    deliver("c", thick)
    wait(10s)
    expect listed_as("ready") == ["b", "c"]

    // Neither the empty cars nor a withdrawal make the worker forget that b is ready.
    expect_withdrawn("c")
    wait(44s)
    expect Peers.train() == "a - - - - b" and whole_seconds_stood() == [10, 10, 20, 10, 0]
  })
}

// Pot a goes in after a gathering of ten minutes, and needs just two more to come out.
fn begin_a_long_gathering() {
  Peers.kiln = RealKiln { zones: [RealZone { positions: 2, needs: [60s, 120s] }] }
  write_file("w/kiln.json", short_kiln_json(400))
  add_holds("[0, 100]")
  deliver("a")
  _ = start_command("run w")
}

test "a pot only gathers anew if a push has come due with no pot ready" with scenarios {
  with_works(() => {
    begin_a_long_gathering()
    is_before_next_push = each(true, false)
    wait(if is_before_next_push { 610s } else { 670s })
    deliver("b", thick)
    wait(3m)
    expect Peers.train() == if is_before_next_push { "a - - b" } else { "a - -" }
    wait(8m)
    expect Peers.entered.has("b")
  })
}

test "a pot that passed during a drain goes in at once if that's called off" with scenarios {
  with_works(() => {
    begin_a_long_gathering()
    wait(590s)
    Peers.push_time = 20s
    Peers.check_time = 2m
    deliver("b")
    wait(20s)
    expect run_command("drain w").exit_code == 0
    expect becomes_true(5m, () => Peers.cars.size == 3)
    remove_file("w/drain")
    wait(25s)
    expect Peers.train() == "a - - b"
  })
}

test "a campaign goes on after a crash, and ends with a drain's empty car" with scenarios {
  with_works(() => {
    add_holds("[100, 100]")
    worker = start_command("run w")
    for id in ["a", "t", "b", "c"] {
      deliver(id, if id == "t" { RealPot {} } else { RealPot { ..thick, kg: 60 } })
      wait(1.2s)
    }

    wait(5s)
    stop_by(each(Stop.all), worker)
    _ = start_command("run w")
    wait(35s)
    expect Peers.train() == "a b" and run_command("drain w").exit_code == 0
    wait(30s)
    remove_file("w/drain")
    wait(6m)
    expect Peers.train() == "a b - - - - t - - - - c - - - -"
  })
}

// Runs the worker until every pot is fired, and expects that no push came late.
fn expect_prompt_firing(within: Duration) {
  worker = start_command("run w")
  expect becomes_true(within, () => Peers.entered.size == Peers.pots.size)
  expect run_command("drain w").exit_code == 0
  expect worker.wait_for_exit(within) == 0
  for delay in Peers.delays { expect_prompt(delay) }
  expect_all_fired()
}

test "in any kiln, each push comes just when it's due" (layout: DrawnKiln, pots: [DrawnPot; 5])
    with scenarios {
  set_time_limit(120s)
  sim.set_max_delay(0ms)
  with_works(() => {
    kiln = layout.kiln()
    build(kiln)
    for index, pot in pots { deliver("p{index}", pot.pot(kiln)) }
    expect_prompt_firing(5m)
  })
}

test "a kiln may be rebuilt with one position, or with many" with scenarios {
  set_time_limit(120s)
  sim.set_max_delay(0ms)
  with_works(() => {
    deliver("a")
    expect_prompt_firing(5m)

    build(RealKiln { zones: [RealZone { positions: 1, needs: [3s, 7s] }] })
    deliver("b", thick)
    deliver("c")
    expect_prompt_firing(5m)
    expect Peers.train() == "a - - - - b c -" and whole_seconds_stood().last_items(2) == [7, 3]

    zones: List<RealZone> = [
      RealZone { positions: 25, needs: [0s, 1s] },
      RealZone { positions: 1, needs: [90s, 2s] },
      RealZone { positions: 14, needs: [250ms, 0s] },
    ]
    build(RealKiln { zones })
    deliver("d")
    deliver("e", thick)
    expect_prompt_firing(5m)
  })
}
