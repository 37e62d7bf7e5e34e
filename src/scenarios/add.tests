// Adding pots, by the command add and by tickets.
import json
import sim
import server/scenarios {
  CommandResult, Peers, check_concurrent, read_file, run_command, start_command, wait, write_file,
}
import ../journals { journal_text, started }
import ../main { with_works }
import ../plant { Plant, RealPot }
import ../samples { short_kiln_json }
import ./drawn { UpTo3 }
import ./helpers {
  add_and_check, add_command, deliver, expect_withdrawn, listed_as, refusal, stop_in_mid_push,
  thick,
}

with Peers = Plant {}

test "add leaves a ticket, and doesn't replace one" with scenarios {
  with_works(() => {
    expect run_command("add w a --weight-kg 9.5 --floor-cm2 90 --wall-mm 9") == CommandResult {}
    expect run_command("add w a --weight-kg 1 --floor-cm2 1 --wall-mm 1").exit_code == 1
    expect read_file("w/inbox/a.json") == `{"id":"a","weight_kg":9.500,"floor_cm2":90,"wall_mm":9}`
  })
}

test "of two pots that are added at once with one id, just one gets the ticket" with scenarios {
  with_works(() => {
    check_concurrent(
      "add w a --weight-kg 1 --floor-cm2 1 --wall-mm 1",
      "add w a --weight-kg 2 --floor-cm2 2 --wall-mm 2",
    )
  })
}

test "add refuses a pot that can't be fired" with scenarios {
  with_works(() => {
    expect run_command("add w a --weight-kg 101 --floor-cm2 1 --wall-mm 1")
      == refusal("pot a can't be fired: it's too heavy for a car")
    expect run_command("add w a --weight-kg -1 --floor-cm2 1 --wall-mm 1").exit_code == 2
    expect run_command("add w ../a --weight-kg 1 --floor-cm2 1 --wall-mm 1").exit_code == 2
    expect read_file("w/inbox/a.json") is none
  })
}

test "add refuses an id that's waiting, on a car or fired, and leaves no ticket" with scenarios {
  with_works(() => {
    stop_in_mid_push()
    (id, kg) = each(("bowl", "45"), ("bowl", "900"), ("vase", "20"), ("jar", "4.5"), ("old", "4.5"))
    expect run_command("add w {id} --weight-kg {kg} --floor-cm2 900 --wall-mm 10")
      == refusal("the id {id} is already used")
    expect read_file("w/inbox/{id}.json") is none
  })
}

test "an exact repeat of a waiting pot changes nothing, even if it no longer fits" with scenarios {
  with_works(() => {
    stop_in_mid_push()
    write_file("w/kiln.json", short_kiln_json(each(4, 400)))
    before = read_file("w/journal")
    expect run_command("add w bowl --weight-kg 4.5 --floor-cm2 900 --wall-mm 10")
      == CommandResult {}
    expect read_file("w/inbox/bowl.json") is none and read_file("w/journal") == before
  })
}

test "add works with no journal or an empty one, and fails with a damaged one" with scenarios {
  with_works(() => {
    expect run_command(add_command("a", thick)).exit_code == 0 and read_file("w/journal") is none
    write_file("w/journal", "")
    expect run_command(add_command("b", thick)).exit_code == 0

    write_file("w/journal", "nonsense\n" + journal_text(started(short_kiln_json(400))))
    expect run_command(add_command("c", thick)) == refusal("line 1 of w/journal is damaged")
    expect read_file("w/inbox/b.json") is not none and read_file("w/inbox/c.json") is none
  })
}

test "add sees an id that the worker is taking in just then" with scenarios {
  with_works(() => {
    deliver("a")
    operation = each(1..=80)
    (_, ended) = sim.pause_at_file_operation(
      operation,
      1s,
      () => start_command("run w").wait_for_exit(3s),
      _ => {
        if operation == 80 { expect read_file("w/inbox/a.json") is none }  // So none is left out.
        run_command(add_command("a", thick))
      },
    )

    expect ended is some(result) and result.exit_code == 1 and result.stderr.contains("already")
  })
}

test "a pot that doesn't fit keeps its id until it's withdrawn" with scenarios {
  with_works(() => {
    write_file("w/inbox/a-misweighed.json", `{"id":"a","weight_kg":900,"floor_cm2":1,"wall_mm":1}`)
    wait(1s)
    deliver("a")
    _ = start_command("run w")
    wait(10s)
    expect listed_as("doesn't fit") == ["a"] and read_file("w/rejected/a.json") is not none
    expect run_command(add_command("a", RealPot {})) == refusal("the id a is already used")

    expect_withdrawn("a")
    add_and_check("a", RealPot {})
    wait(10s)
    expect Peers.train() == "a"
  })
}

// A ticket that weighs more than 100 kg is for a pot that doesn't fit.
data DrawnTicket { id: UpTo3, fifties_of_kg: UpTo3, is_read_at_once: Bool }

test "each id goes to its first pot, however the tickets pile up" (tickets: [DrawnTicket; 6])
    with scenarios {
  set_time_limit(120s)
  with_works(() => {
    var firsts = Map<Text, Int>()
    _ = start_command("run w")
    for index, drawn in tickets {
      id = "p{drawn.id}"
      kg = 50 * drawn.fifties_of_kg
      ticket =
        json.object().put("id", id).put("weight_kg", kg).put("floor_cm2", 1).put("wall_mm", 1)
      write_file("w/inbox/{index}.json", ticket.finish())
      _ = firsts.get_or_insert(id, kg)
      if drawn.is_read_at_once { wait(3s) }
    }

    wait(3s)
    expect listed_as("to be checked") == firsts.keys().filter(id => firsts[id] <= 100)
    expect listed_as("doesn't fit") == firsts.keys().filter(id => firsts[id] > 100)
    for id, kg in firsts {
      expect run_command("history w {id}").stdout.ends_with("arrived: {kg} kg, 1 cm2, wall 1 mm\n")
    }
  })
}
