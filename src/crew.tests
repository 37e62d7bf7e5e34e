import settings
import server/scenarios { Peers, peer_address, run_command, set_peer }
import ./plant { Plant, RealPot }

with Peers = Plant {}

// Stands in for the worker: asks for a check of each argument, and prints what comes in 15 s. By
// the time that its turn comes, a pot whose id begins with "gone" isn't wanted.
fn check_arguments() -> u8 {
  url = (settings.url("URL") catch _ { none }) else return 2
  (meter, pusher) = (Meter(url), Pusher(url)) catch _ { return 2 }
  with Crew = Queues() {
    readings = tasks.cancel_when(count_readings, () => run(meter, pusher))
    Console.print("{readings} readings")
  }

  0
}

fn count_readings() -> Int {
  var line = Deque<Check>()
  for arrival, id in Env.args() {
    line.push_back(Check { pot: "{id}", arrival })
    request_turn()
  }

  end = Clock.monotonic() + 15s
  var readings = 0
  while Clock.monotonic() < end {
    for item in news(end - Clock.monotonic(), 100) {
      match item {
        :turn_is_free => {
          check = line.pop_front() else panic("each turn was asked for")
          give_pick(if check.pot.starts_with("gone") { none } else { check })
        }
        :about_to_retry(check) => give_verdict(check, :go_ahead)
        else => readings += 1
      }
    }
  }

  readings
}

fn with_pots(scene: fn()) {
  scenarios.run(
    check_arguments,
    autostart: false,
    settings: ["URL={peer_address("meter")}"],
    () => {
      for id in "a b c d e".words() { Peers.pots[id] = RealPot {} }
      scene()
    },
  )
}

test "four pots are checked at a time" with scenarios {
  with_pots(() => {
    set_peer("meter", :slow(10s))
    expect run_command("a b c d e").stdout == "4 readings\n"
  })
}

test "pots that the meter can't find don't shut out the others" with scenarios {
  with_pots(() => { expect run_command("v w x y z a").stdout == "1 readings\n" })
}

test "a check that's no longer wanted doesn't reach the meter, or hold up the next" with scenarios {
  with_pots(() => {
    expect run_command("gone1 a gone2 gone3 gone4 gone5 b").stdout == "2 readings\n"
    expect Peers.searched_for.is_empty()
  })
}

test "a meter that's down is called only four times in each pause, after each pot's first try"
    with scenarios {
  with_pots(() => {
    Peers.pots.clear()
    ended = run_command("a b c d e f g h i j k l")
    expect ended.stderr.count("couldn't be checked") == 12 + 4 + 4
  })
}
