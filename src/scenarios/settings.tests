// Mistakes and changes in kiln.json, and pots that the settings don't fit.
import server/scenarios { Peers, read_file, run_command, set_peer, start_command, wait, write_file }
import ../journals { PotSizes, arrived, rushed, started, turned_away }
import ../main { with_works }
import ../plant { Plant, RealKiln, RealPot, RealZone }
import ../samples { short_kiln_json, small_kiln_json }
import ./drawn { DrawnPot, Tenths }
import ./helpers {
  add_and_check, add_holds, build, deliver, expect_all_fired, listed_as, refusal, story_of, thick,
  write_journal,
}

with Peers = Plant {}

test "a mistake in kiln.json is explained" with scenarios {
  with_works(() => {
    write_file("w/kiln.json", small_kiln_json.replace("[10, 40]", "[10]"))
    expect run_command("add w a --weight-kg 1 --floor-cm2 1 --wall-mm 1")
      == refusal("kiln.json: each zone's seconds has to list a time for each of wall_bands_mm")
  })
}

test "a wrong list of holds stops add and run" with scenarios {
  with_works(() => {
    build(RealKiln { walls_mm: [15, 25, 40], zones: [RealZone { positions: 1, needs: [1s; 3] }] })
    add_holds("[0, 100]")
    expect run_command(each("add w urn --weight-kg 80 --floor-cm2 640 --wall-mm 35", "run w"))
      == refusal("kiln.json: hold_pushes has to list a number for each of wall_bands_mm")
  })
}

test "new holds take effect at the next start, without emptying the tunnel" with scenarios {
  with_works(() => {
    deliver("a", thick)
    deliver("b")
    worker = start_command("run w")
    wait(10s)
    worker.signal(:kill)
    expect read_file("w/journal")?.contains("hold_pushes") == false

    add_holds("[0, 7]")
    _ = start_command("run w")
    wait(40s)
    expect Peers.train() == "a b"
    expect read_file("w/journal")?.contains(`]}],"hold_pushes":[0,7]}}`) == true
    expect story_of("a").count(line => line == "the worker was restarted") == 1
  })
}

test "pots in the tunnel finish under the settings that they went in with" with scenarios {
  with_works(() => {
    deliver("a", thick)
    deliver("b", RealPot { kg: 60 })
    deliver("c")
    worker = start_command("run w")
    wait(10s)
    worker.signal(:kill)

    quicker = small_kiln_json.replace("[10, 30]", "[10, 1]")
    write_file("w/kiln.json", quicker.replace(`"car_weight_kg": 100`, `"car_weight_kg": 50`))
    _ = start_command("run w")
    wait(130s)
    expect Peers.train() == "a - - - - c"
  })
}

test "a pot that a mistyped limit doesn't fit keeps its place, and is fired when it's put right"
    with scenarios {
  with_works(() => {
    set_peer("meter", :stall)
    first = start_command("run w")
    for (id, kg) in [("urn", 80), ("bowl", 40), ("jar", 41), ("cup", 30)] {
      deliver(id, RealPot { kg, damp_checks: Int(id == "cup") })
      wait(2s)
    }

    first.signal(:kill)

    set_peer("meter", :ok)
    write_file("w/kiln.json", RealKiln { kg: 40 }.settings())
    second = start_command("run w")
    wait(58s)
    expect Peers.train() == "bowl - - - -" and Peers.passed == Set.of(["bowl"])
    expect run_command("status w").stdout
      .ends_with("too damp: cup\nto be checked: none\ndoesn't fit: urn jar\nfired: 1\n")
    second.signal(:kill)

    write_file("w/kiln.json", small_kiln_json)
    _ = start_command("run w")
    wait(2m)
    expect Peers.train() == "bowl - - - - urn jar+cup - - - -"
    expect_all_fired()
  })
}

test "a pot that add accepts under a raised limit waits for the restart, and is fired"
    with scenarios {
  with_works(() => {
    worker = start_command("run w")
    wait(1s)
    build(RealKiln { kg: 400 })
    add_and_check("urn", RealPot { kg: 200 })
    wait(10s)
    expect listed_as("doesn't fit") == ["urn"] and Peers.passed.is_empty()
    expect worker.stderr()
      .contains("pot urn waits for settings that fit it: it's too heavy for a car\n")

    worker.signal(:kill)
    _ = start_command("run w")
    wait(1m)
    expect_all_fired()
  })
}

data DrawnLimits { weight: Tenths, floor: Tenths, thickest_wall: Tenths }

fn DrawnLimits.kiln(self) -> RealKiln {
  RealKiln { kg: 10 * @weight, cm2: 100 * @floor, walls_mm: [15, 20 + @thickest_wall] }
}

test "whatever limits come and go, the pots keep their places, and those that fit are checked" (
  pots: [DrawnPot; 4],
  changes: [DrawnLimits; 3],
) with scenarios {
  set_time_limit(120s)
  with_works(() => {
    // The meter can't find the pots at first, so they all stay in line.
    for index, drawn in pots { deliver("p{index}", drawn.pot(RealKiln {})) }
    line = replace(edit Peers.pots, Map())
    for kiln in [changes[0].kiln(), RealKiln {}, changes[1].kiln(), changes[2].kiln()] {
      build(kiln)
      Peers.searched_for.clear()
      worker = start_command("run w")
      wait(2s)
      worker.signal(:kill)

      fitting = line.keys().filter(id => kiln.fits(line[id]))
      others = line.keys().filter(id => not fitting.has(id))
      expect Peers.searched_for == Set.of(fitting)
      expect listed_as("to be checked") == fitting and listed_as("doesn't fit") == others
    }

    build(RealKiln {})
    Peers.pots = line
    _ = start_command("run w")
    wait(6m)
    expect_all_fired()
  })
}

test "a pot that an old journal turned away stays so, and one that it hadn't yet is kept"
    with scenarios {
  with_works(() => {
    limit = each(40, 400)
    write_file("w/kiln.json", short_kiln_json(limit))
    write_journal(
      started(short_kiln_json(400))
        + arrived("urn", PotSizes("80", 6400, 35))
        + started(short_kiln_json(40))
        + turned_away("urn")
        // The worker was killed before it could turn this one away.
        + arrived("jar", PotSizes("41", 2500, 20))
    )

    _ = start_command("run w")
    wait(2s)
    waiting = if limit == 40 { "none\ndoesn't fit: jar" } else { "jar" }
    expect run_command("status w").stdout.ends_with("to be checked: {waiting}\nfired: 0\n")
    expect story_of("urn").last() == "turned away: it's too heavy for a car"
  })
}

test "a pot that an old journal never fitted keeps its place and its rush" with scenarios {
  with_works(() => {
    write_file("w/kiln.json", short_kiln_json(400))
    write_journal(
      started(short_kiln_json(100))
        + arrived("vat", PotSizes("300", 900, 10))
        + turned_away("vat")
        + arrived("urn", PotSizes("200", 900, 10))
        + arrived("jar", PotSizes("10", 900, 10))
        + rushed("urn")
        + started(short_kiln_json(100))
        + started(short_kiln_json(400))
    )

    expect run_command("status w").stdout
      .ends_with("rushed: urn\nready: none\ntoo damp: none\nto be checked: urn jar\nfired: 0\n")
    expect run_command("add w tub --weight-kg 400.001 --floor-cm2 900 --wall-mm 10")
      == refusal("pot tub can't be fired: it's too heavy for a car")
  })
}
