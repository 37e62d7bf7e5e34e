// What status and history print.
import sim
import server/scenarios {
  CommandResult, Peers, run_command, set_peer, start_command, wait, write_file,
}
import ../journals {
  PotSizes, arrived, checked, confirmed, dry, journal_text, ordered, rushed, started, thin_walled,
  turned_away, withdrawn,
}
import ../main { with_works }
import ../plant { Plant, RealPot }
import ../samples { short_kiln_json, small_kiln_json, three_band_kiln_json }
import ./helpers { deliver, refusal, story_of, thick, write_journal }

with Peers = Plant {}

test "status shows the tunnel and the waiting pots" with scenarios {
  with_works(() => {
    deliver("a")
    deliver("b", thick)
    deliver("c", RealPot { damp_checks: 9 })
    _ = start_command("run w")
    wait(100s)
    deliver("d")
    deliver("e")
    _ = Peers.pots.swap_remove("e")
    wait(5s)
    expect run_command("drain w").exit_code == 0
    expect run_command("status w").stdout.trim_end() == """
      draining
      position 1, preheat: empty
      position 2, preheat: empty
      position 3, firing: empty
      position 4, cooling: b (needs 40s)
      ready: d
      too damp: c
      to be checked: e
      fired: 1
      """
  })
}

test "status lists the pots that don't fit on a line of their own" with scenarios {
  with_works(() => {
    write_file("w/kiln.json", short_kiln_json(40))
    write_journal(
      started(short_kiln_json(400))
        + arrived("urn", PotSizes("80", 6400, 35))
        + arrived("bowl", PotSizes("40", 900, 10))
        + arrived("jar", PotSizes("40.001", 2500, 20))
        + arrived("cup", PotSizes("1", 100, 5))
        + checked("urn bowl")
        + started(short_kiln_json(400))
        + started(short_kiln_json(40))
        + checked("bowl")
    )

    expect run_command("status w").stdout.trim_end() == """
      position 1, fire: empty
      position 2, fire: empty
      ready: bowl
      too damp: none
      to be checked: cup
      doesn't fit: urn jar
      fired: 0
      """
  })
}

test "status and history show which pots are rushed" with scenarios {
  with_works(() => {
    events = started(three_band_kiln_json(none))
      + dry("a b", thin_walled)
      + arrived("damp", thin_walled)
      + checked("damp", 5.0)
      + rushed("damp b")
    write_journal(events)
    expect run_command("status w").stdout.trim_end() == """
      position 1, warm: empty
      position 2, fire: empty
      rushed: damp b
      ready: a b
      too damp: damp
      to be checked: none
      fired: 0
      """
    expect story_of("b") == story_of("a") + ["rushed"]
  })
}

test "history tells a pot's whole story" with scenarios {
  sim.set_max_delay(0ms)
  with_works(() => {
    deliver("a", RealPot { damp_checks: 1 })
    deliver("b", RealPot { ..thick, damp_checks: 1 })
    _ = start_command("run w")
    wait(3m)
    expect run_command("history w z") == refusal("no pot z has arrived")
    expect run_command("history w a").stdout.trim_end() == """
      2027-03-01T09:00:00Z arrived: 10 kg, 100 cm2, wall 15 mm
      2027-03-01T09:00:00Z moisture 3%: too damp
      2027-03-01T09:01:00Z moisture 2%: passed
      2027-03-01T09:01:05Z assigned to car 1
      2027-03-01T09:01:05Z position 1, preheat: needs 10s
      2027-03-01T09:01:15Z   released after 10s
      2027-03-01T09:01:15Z position 2, preheat: needs 10s
      2027-03-01T09:01:45Z   released after 30s
      2027-03-01T09:01:45Z position 3, firing: needs 20s
      2027-03-01T09:02:15Z   released after 30s
      2027-03-01T09:02:15Z position 4, cooling: needs 10s
      2027-03-01T09:02:35Z   released after 20s
      2027-03-01T09:02:35Z fired
      """
  })
}

test "a restart is in the history, and ends the old passes, whether or not the settings changed"
    with scenarios {
  with_works(() => {
    deliver("a", thick)
    deliver("b")
    worker = start_command("run w")
    wait(10s)
    worker.signal(:kill)
    wait(48h)

    if each(false, true) {
      write_file("w/kiln.json", small_kiln_json.replace("[10, 40]", "[9, 40]"))
    }

    set_peer("meter", :stall, optional: true)
    _ = start_command("run w")
    wait(5s)
    expect run_command("history w a").stdout.ends_with(" the worker was restarted\n")
    expect run_command("status w").stdout
      .contains("ready: none\ntoo damp: none\nto be checked: b\n")
    wait(5m)
    expect run_command("history w a").stdout.count("restarted") == 1
  })
}

// An old program turned vat away. Its id was used again, withdrawn, and used a third time.
fn write_a_morning() {
  start = started(short_kiln_json(400))
  morning: List<(Text, List<Text>)> = [
    ("08:00:00", start),
    ("08:00:05", arrived("urn", PotSizes("80.5", 6400, 35))),
    ("08:00:06.750", checked("urn", 4.5)),
    ("08:01:00", arrived("vat", PotSizes("450", 900, 10))),
    ("08:01:01", turned_away("vat")),
    ("08:02:00", arrived("vat", PotSizes("45", 900, 10))),
    ("08:02:01", checked("vat", 3.0)),
    ("08:03:00", withdrawn("vat")),
    ("08:30:00", rushed("urn")),
    ("09:00:07", checked("urn", 2.0)),
    ("09:10:07", ordered("urn", 4207)),
    ("09:10:20", confirmed()),
    ("09:11:00", start),
    ("09:13:00", ordered("", 120)),
    ("09:13:10", confirmed()),
    ("09:15:40", ordered("", 150)),
    ("09:15:50", confirmed()),
    ("09:20:00", arrived("vat", PotSizes("54", 900, 10))),
    ("09:20:01", checked("vat")),
    ("09:20:02", arrived("jar", PotSizes("10", 900, 16))),
    ("09:20:03", checked("jar", 2.1)),
    ("09:30:01", ordered("vat", 851)),
    ("09:30:15", confirmed()),
  ]

  write_file("w/kiln.json", short_kiln_json(400))
  write_file("w/journal", morning.map(((at, events)) => journal_text(events, at)).join(""))
  deliver("cup", RealPot { kg: 1, wall_mm: 5 })
}

test "history has every kind of event, and every pot that has had the id" with scenarios {
  with_works(() => {
    write_a_morning()
    expect run_command("history w urn").stdout.trim_end() == """
      2027-01-04T08:00:05Z arrived: 80.5 kg, 6400 cm2, wall 35 mm
      2027-01-04T08:00:06Z moisture 4.5%: too damp
      2027-01-04T08:30:00Z rushed
      2027-01-04T09:00:07Z moisture 2%: passed
      2027-01-04T09:10:07Z assigned to car 1
      2027-01-04T09:10:20Z position 1, fire: needs 2m0s
      2027-01-04T09:11:00Z the worker was restarted
      2027-01-04T09:13:00Z   released after 2m0s
      2027-01-04T09:13:10Z position 2, fire: needs 2m0s
      2027-01-04T09:15:40Z   released after 2m30s
      2027-01-04T09:15:50Z fired
      """
    expect run_command("history w vat").stdout.trim_end() == """
      2027-01-04T08:01:00Z arrived: 450 kg, 900 cm2, wall 10 mm
      2027-01-04T08:01:01Z turned away: it's too heavy for a car
      2027-01-04T08:02:00Z arrived: 45 kg, 900 cm2, wall 10 mm
      2027-01-04T08:02:01Z moisture 3%: too damp
      2027-01-04T08:03:00Z withdrawn
      2027-01-04T09:20:00Z arrived: 54 kg, 900 cm2, wall 10 mm
      2027-01-04T09:20:01Z moisture 1%: passed
      2027-01-04T09:30:01Z assigned to car 4
      2027-01-04T09:30:15Z position 1, fire: needs 1m0s
      """
    expect run_command("history w cup") == refusal("no pot cup has arrived")
  })
}

test "status shows a drain that no worker has begun, and nothing of what was refused"
    with scenarios {
  with_works(() => {
    write_a_morning()
    expect run_command("rush w cup") == refusal("pot cup is not waiting")
    expect run_command("withdraw w urn") == refusal("pot urn is fired")
    expect run_command("drain w/inbox") == refusal(`"w/inbox/kiln.json": no such file or folder`)
    expect run_command("drain w") == CommandResult {
      stdout: "Drain requested. If no worker is running, it begins when one is started.\n",
    }

    expect run_command("status w").stdout.trim_end() == """
      draining
      position 1, fire: vat (needs 1m0s)
      position 2, fire: empty
      ready: none
      too damp: jar
      to be checked: none
      fired: 1
      """
  })
}
