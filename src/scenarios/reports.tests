// What status and history print.
import sim
import server/scenarios { Peers, run_command, set_peer, start_command, wait, write_file }
import ../journals { PotSizes, arrived, checked, dry, rushed, started, thin_walled }
import ../main { with_works }
import ../plant { Plant, RealPot }
import ../samples { short_kiln_json, small_kiln_json, three_band_kiln_json }
import ./helpers { deliver, refusal, story_of, thick, write_journal }

with Peers = Plant {}

test "status shows the tunnel and the waiting pots" with scenarios {
  with_works(() => {
    deliver("a")
    deliver("b", thick)
    deliver("c", RealPot { damp_checks: 9 })
    _ = start_command("run w")
    wait(100s)
    deliver("d")
    deliver("e")
    _ = Peers.pots.swap_remove("e")
    wait(5s)
    expect run_command("drain w").exit_code == 0
    expect run_command("status w").stdout.trim_end() == """
      draining
      position 1, preheat: empty
      position 2, preheat: empty
      position 3, firing: empty
      position 4, cooling: b (needs 40s)
      ready: d
      too damp: c
      to be checked: e
      fired: 1
      """
  })
}

test "status lists the pots that don't fit on a line of their own" with scenarios {
  with_works(() => {
    write_file("w/kiln.json", short_kiln_json(40))
    write_journal(
      started(short_kiln_json(400))
        + arrived("urn", PotSizes("80", 6400, 35))
        + arrived("bowl", PotSizes("40", 900, 10))
        + arrived("jar", PotSizes("40.001", 2500, 20))
        + arrived("cup", PotSizes("1", 100, 5))
        + checked("urn bowl")
        + started(short_kiln_json(400))
        + started(short_kiln_json(40))
        + checked("bowl")
    )

    expect run_command("status w").stdout.trim_end() == """
      position 1, fire: empty
      position 2, fire: empty
      ready: bowl
      too damp: none
      to be checked: cup
      doesn't fit: urn jar
      fired: 0
      """
  })
}

test "status and history show which pots are rushed" with scenarios {
  with_works(() => {
    events = started(three_band_kiln_json(none))
      + dry("a b", thin_walled)
      + arrived("damp", thin_walled)
      + checked("damp", 5.0)
      + rushed("damp b")
    write_journal(events)
    expect run_command("status w").stdout.trim_end() == """
      position 1, warm: empty
      position 2, fire: empty
      rushed: damp b
      ready: a b
      too damp: damp
      to be checked: none
      fired: 0
      """
    expect story_of("b") == story_of("a") + ["rushed"]
  })
}

test "history tells a pot's whole story" with scenarios {
  sim.set_max_delay(0ms)
  with_works(() => {
    deliver("a", RealPot { damp_checks: 1 })
    deliver("b", RealPot { ..thick, damp_checks: 1 })
    _ = start_command("run w")
    wait(3m)
    expect run_command("history w z") == refusal("no pot z has arrived")
    expect run_command("history w a").stdout.trim_end() == """
      2027-03-01T09:00:00Z arrived: 10 kg, 100 cm2, wall 15 mm
      2027-03-01T09:00:00Z moisture 3%: too damp
      2027-03-01T09:01:00Z moisture 2%: passed
      2027-03-01T09:01:05Z assigned to car 1
      2027-03-01T09:01:05Z position 1, preheat: needs 10s
      2027-03-01T09:01:15Z   released after 10s
      2027-03-01T09:01:15Z position 2, preheat: needs 10s
      2027-03-01T09:01:45Z   released after 30s
      2027-03-01T09:01:45Z position 3, firing: needs 20s
      2027-03-01T09:02:15Z   released after 30s
      2027-03-01T09:02:15Z position 4, cooling: needs 10s
      2027-03-01T09:02:35Z   released after 20s
      2027-03-01T09:02:35Z fired
      """
  })
}

test "a restart is in the history, and ends the old passes, whether or not the settings changed"
    with scenarios {
  with_works(() => {
    deliver("a", thick)
    deliver("b")
    worker = start_command("run w")
    wait(10s)
    worker.signal(:kill)
    wait(48h)

    if each(false, true) {
      write_file("w/kiln.json", small_kiln_json.replace("[10, 40]", "[9, 40]"))
    }

    set_peer("meter", :stall, optional: true)
    _ = start_command("run w")
    wait(5s)
    expect run_command("history w a").stdout.ends_with(" the worker was restarted\n")
    expect run_command("status w").stdout
      .contains("ready: none\ntoo damp: none\nto be checked: b\n")
    wait(5m)
    expect run_command("history w a").stdout.count("restarted") == 1
  })
}
