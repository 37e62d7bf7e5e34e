import settings
import server/scenarios { Peers, peer_address, run_command, set_peer }
import ./plant { Plant, RealPot }

with Peers = Plant {}

// Stands in for the worker: asks for a check of each argument, and prints what comes in 15 s.
fn check_arguments() -> u8 {
  url = (settings.url("URL") catch _ { none }) else return 2
  with Crew = Queues() {
    for id in Env.args() { request_check("{id}") }
    tasks.limit_waits(15s, () => run(Meter(url), Pusher(url))) catch _ { return 2 }
    Console.print("{news(1s, 100).size} readings")
  }

  0
}

fn with_pots(scene: fn()) {
  scenarios.run(
    check_arguments,
    autostart: false,
    settings: ["URL={peer_address("meter")}"],
    () => {
      for id in "a b c d e".words() { Peers.pots[id] = RealPot {} }
      scene()
    },
  )
}

test "four pots are checked at a time" with scenarios {
  with_pots(() => {
    set_peer("meter", :slow(10s))
    expect run_command("a b c d e").stdout == "4 readings\n"
  })
}

test "pots that the meter can't find don't shut out the others" with scenarios {
  with_pots(() => { expect run_command("v w x y z a").stdout == "1 readings\n" })
}

test "a meter that's down is called only four times in each pause, after each pot's first try"
    with scenarios {
  with_pots(() => {
    Peers.pots.clear()
    ended = run_command("a b c d e f g h i j k l")
    expect ended.stderr.count("couldn't be checked") == 12 + 4 + 4
  })
}
