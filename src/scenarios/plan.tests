// What plan prints, and that the worker keeps to it.
import sim
import server/scenarios {
  Peers, becomes_true, read_file, run_command, start_command, wait, write_file,
}
import ../journals {
  arrived, checked, dry, journal_text, middling, ordered, push_of, started, thick_walled,
  thin_walled, withdrawn,
}
import ../main { with_works }
import ../plant { Plant, RealPot }
import ../samples { three_band_kiln_json }
import ./drawn { DrawnKiln, DrawnPot, HalfSeconds, ShortHold }
import ./helpers {
  build_with_holds, deliver, expect_prompt, journal_pushes, listed_as, refusal, rush_and_check,
}

with Peers = Plant {}

// Returns the plan for a journal of these events. It ignores kiln.json, which is for another kiln.
fn plan_after(events: [Text]) -> Text {
  journal = journal_text(events)
  write_file("w/journal", journal)
  ended = run_command("plan w")
  expect ended.exit_code == 0 and ended.stderr == "" and read_file("w/journal") == journal
  ended.stdout.trim_suffix("\n")
}

test "with no holds, the plan loads the oldest ready pot first" with scenarios {
  with_works(() => {
    events = started(three_band_kiln_json(none))
      + dry("jar", thin_walled)
      + push_of("jar")
      + dry("urn", thick_walled)
      + dry("a b c", thin_walled)
      + dry("vat", thick_walled)
      + arrived("damp", thin_walled)
      + checked("damp", 5.0)
      + arrived("new", thin_walled)
    expect plan_after(events) == """
      push 2 after 1m0s: in urn vat; out none
      push 3 after 3m0s: in a b; out jar
      push 4 after 6m0s: in c; out urn vat
      push 5 after 7m0s: in none; out a b
      push 6 after 7m30s: in none; out c
      """
  })
}

test "the plan starts a campaign when a held pot comes due" with scenarios {
  with_works(() => {
    events = started(three_band_kiln_json("[0,0,2]"))
      + dry("jar", thin_walled)
      + push_of("jar")
      + dry("u1", thick_walled)
      + dry("a b", thin_walled)
      + push_of("a b", 60)
      + dry("c d e f", thin_walled)
      + dry("u2 u3 u4", thick_walled)
    expect plan_after(events) == """
      push 3 after 1m0s: in c d; out jar
      push 4 after 2m0s: in u1 u2 u3; out a b
      push 5 after 4m0s: in u4; out c d
      push 6 after 7m0s: in e f; out u1 u2 u3
      push 7 after 10m0s: in none; out u4
      push 8 after 10m30s: in none; out e f
      """
  })
}

test "the plan has empty cars until a pot is due or the tunnel is empty" with scenarios {
  with_works(() => {
    events = started(three_band_kiln_json("[0,9,4]"))
      + dry("jar", thin_walled)
      + push_of("jar")
      + dry("bowl", middling)
      + dry("urn", thick_walled)
    expect plan_after(events) == """
      push 2 after 1m0s: in none; out none
      push 3 after 1m30s: in none; out jar
      push 4 after 1m30s: in bowl; out none
      push 5 after 3m0s: in none; out none
      push 6 after 3m45s: in urn; out bowl
      push 7 after 5m45s: in none; out none
      push 8 after 8m45s: in none; out urn
      """
  })
}

// The worker was restarted in a campaign, and has ordered its second car.
fn in_mid_campaign() -> List<Text> {
  started(three_band_kiln_json("[0,0,9]"))
    + dry("u1 u2 u3 u4 u5 u6 u7", thick_walled)
    + push_of("u1 u2 u3")
    + dry("a", thin_walled)
    + dry("v1 v2 v3", thick_walled)
    + started(three_band_kiln_json("[0,0,9]"))
    + checked("u4 u5 u6 u7 a v1 v2 v3")
    + ordered("u4 u5 u6", 120)
}

test "the plan begins with an ordered push, and carries on its campaign" with scenarios {
  with_works(() => {
    expect plan_after(in_mid_campaign()) == """
      push 2 after 0s: in u4 u5 u6; out none
      push 3 after 3m0s: in u7 v1 v2; out u1 u2 u3
      push 4 after 6m0s: in a; out u4 u5 u6
      push 5 after 9m0s: in none; out u7 v1 v2
      push 6 after 9m30s: in none; out a
      push 7 after 9m30s: in v3; out none
      push 8 after 11m30s: in none; out none
      push 9 after 14m30s: in none; out v3
      """
  })
}

test "a drain's plan has empty cars, and ends at an empty tunnel" with scenarios {
  with_works(() => {
    write_file("w/drain", "")
    expect plan_after(in_mid_campaign()) == """
      push 2 after 0s: in u4 u5 u6; out none
      push 3 after 3m0s: in none; out u1 u2 u3
      push 4 after 6m0s: in none; out u4 u5 u6
      """
    expect plan_after(started(three_band_kiln_json(none)) + dry("a", thin_walled))
      == "nothing to push"
  })
}

test "the plan follows new holds, and a pot that was withdrawn and added again" with scenarios {
  with_works(() => {
    events = started(three_band_kiln_json("[0,9,9]"))
      + dry("u1 u2 u3 u4", thick_walled)
      + dry("bowl", middling)
      + push_of("u1 u2 u3")
      + withdrawn("bowl")
      + dry("bowl", middling)
      + started(three_band_kiln_json("[0,9,9]"))
      + started(three_band_kiln_json("[0,2,3]"))
      + checked("u4 bowl")
    expect plan_after(events) == """
      push 2 after 2m0s: in none; out none
      push 3 after 5m0s: in none; out u1 u2 u3
      push 4 after 5m0s: in u4; out none
      push 5 after 7m0s: in bowl; out none
      push 6 after 10m0s: in none; out u4
      push 7 after 10m45s: in none; out bowl
      """
  })
}

test "there's nothing to push for pots that are damp, unchecked or unread" with scenarios {
  with_works(() => {
    deliver("late")
    events = started(three_band_kiln_json("[0,100,200]"))
      + arrived("damp", thick_walled)
      + checked("damp", 2.1)
      + arrived("new", thin_walled)
    expect plan_after(events) == "nothing to push"
  })
}

test "plan fails if the journal is missing, empty or damaged" with scenarios {
  with_works(() => {
    expect run_command("plan w") == refusal(`"w/journal": no such file or folder`)
    write_file("w/journal", "")
    expect run_command("plan w") == refusal("the journal is empty")
    write_file("w/journal", "nonsense\n" + journal_text(started(three_band_kiln_json(none))))
    expect run_command("plan w") == refusal("line 1 of w/journal is damaged")
  })
}

type PotNumber = Int where 0 <= it <= 5
type Rushes = List<PotNumber> where it.size <= 3

test "if nothing else happens, the worker orders just the cars that plan printed" (
  layout: DrawnKiln,
  holds: [ShortHold; 3],
  pots: [(DrawnPot, HalfSeconds); 6],
  rushes: Rushes,
  is_draining: Bool,
) with scenarios {
  set_time_limit(120s)
  sim.set_max_delay(0ms)
  with_works(() => {
    kiln = layout.kiln()
    build_with_holds(kiln, holds)
    _ = start_command("run w")
    for index, (pot, pause) in pots {
      wait(500ms * pause)
      deliver("p{index}", RealPot { ..pot.pot(kiln), damp_checks: 1000 * Int(pot.is_damp) })
    }

    wait(2.1s)  // The worker may take two seconds to see a ticket.
    expect read_file("w/inbox/p5.json") is none and listed_as("to be checked").is_empty()
    for number in rushes { rush_and_check("p{number}") }

    // The drain command takes a moment, in which a drain of an empty tunnel could be over.
    if is_draining { write_file("w/drain", "") }
    stays_begun = Peers.cars.size
    earlier = journal_pushes()
    planned = run_command("plan w").stdout.lines().filter_map(line => {
      (push, rest) = line.cut_text(" after ")
      "{push}:{try (try rest).cut(':').1}"
    })

    // The last wait is longer than any stay, so a push that wasn't planned would show.
    expect becomes_true(10m, () => Peers.cars.size >= earlier + planned.size)
    wait(15s)

    var made = List<Text>()
    for index in earlier..Peers.cars.size {
      (entering, leaving) = (Peers.car_in_words(index), Peers.car_in_words(index - kiln.length()))
      made.push("push {index + 1}: in {entering}; out {leaving}")
    }

    expect made == planned and Peers.is_empty()
    expect is_draining or Peers.entered == Peers.passed

    // A stay that began before the tickets were all in may be longer by the writing of a batch.
    for delay in Peers.delays {
      if delay.push - 1 <= stays_begun {
        expect delay.length <= 250ms
      } else {
        expect_prompt(delay)
      }
    }
  })
}
