// These tests run the real main on a simulated machine.
import server/scenarios { CommandResult, read_file, run_command, write_file }
import ./samples { small_kiln_json }

fn with_works(scene: fn()) {
  scenarios.run(main, autostart: false, files: [("w/kiln.json", small_kiln_json)], scene)
}

fn refusal(message: Str) -> CommandResult {
  CommandResult { exit_code: 1, stderr: "kiln-feeder: {message}\n" }
}

test "add leaves a ticket, and doesn't replace one" with scenarios {
  with_works(() => {
    expect run_command("add w a --weight-kg 9.5 --floor-cm2 90 --wall-mm 9") == CommandResult {}
    expect run_command("add w a --weight-kg 1 --floor-cm2 1 --wall-mm 1").exit_code == 1
    expect read_file("w/inbox/a.json") == `{"id":"a","weight_kg":9.500,"floor_cm2":90,"wall_mm":9}`
  })
}

test "add refuses a pot that can't be fired" with scenarios {
  with_works(() => {
    expect run_command("add w a --weight-kg 101 --floor-cm2 1 --wall-mm 1")
      == refusal("pot a can't be fired: it's too heavy for a car")
    expect run_command("add w a --weight-kg -1 --floor-cm2 1 --wall-mm 1").exit_code == 2
    expect run_command("add w ../a --weight-kg 1 --floor-cm2 1 --wall-mm 1").exit_code == 2
    expect read_file("w/inbox/a.json") is none
  })
}

test "a mistake in kiln.json is explained" with scenarios {
  with_works(() => {
    write_file("w/kiln.json", small_kiln_json.replace("[10, 40]", "[10]"))
    expect run_command("add w a --weight-kg 1 --floor-cm2 1 --wall-mm 1")
      == refusal("kiln.json: each zone's seconds has to list a time for each of wall_bands_mm")
  })
}
