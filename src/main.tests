// The tests in scenarios/ run the real main on a simulated machine, with a file for each subject.
import server/scenarios { peer_address }
import ./samples { small_kiln_json }

// Runs a scene on a machine that has the program, and a small kiln's folder in w.
pub fn with_works(scene: fn()) {
  settings: [Str] = ["METER_URL={peer_address("meter")}", "PUSHER_URL={peer_address("pusher")}"]
  scenarios.run(
    main,
    autostart: false,
    settings: settings,
    files: [("w/kiln.json", small_kiln_json)],
    scene,
  )
}
