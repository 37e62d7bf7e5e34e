// What the scenarios share. Each works on the kiln in the folder w, and on the fake plant.
import json
import time
import server/scenarios {
  CommandResult, HostProcess, Peers, power_loss, read_file, run_command, set_peer, write_file,
}
import ../journals { PotSizes, arrived, checked, dry, journal_text, ordered, push_of, started }
import ../plant { Delay, Plant, RealKiln, RealPot }
import ../samples { short_kiln_json, with_holds }
import ./drawn { ShortHold }

with Peers = Plant {}

// Setting a scene

pub const thick = RealPot { wall_mm: 16 }

// Puts another kiln in place of the empty one.
pub fn build(kiln: RealKiln) {
  expect Peers.is_empty()
  Peers.kiln = kiln
  write_file("w/kiln.json", kiln.settings())
}

pub fn add_holds(holds: Str) {
  settings = read_file("w/kiln.json") else panic("the kiln has its settings")
  write_file("w/kiln.json", with_holds(settings, holds))
}

// Builds the kiln, with a hold for each of its bands.
pub fn build_with_holds(kiln: RealKiln, holds: [ShortHold; 3]) {
  build(kiln)
  add_holds("{holds[..kiln.walls_mm.size]}")
}

// A pot comes out of the drying room, with its ticket.
pub fn deliver(id: Str, pot: RealPot = RealPot {}) {
  Peers.pots[id] = pot
  ticket = json.object()
    .put("id", id)
    .put("weight_kg", pot.kg)
    .put("floor_cm2", pot.cm2)
    .put("wall_mm", pot.wall_mm)
  write_file("w/inbox/{id}.json", ticket.finish())
}

pub fn write_journal(events: [Text]) { write_file("w/journal", journal_text(events)) }

// Pot old is fired, jar is in the tunnel, and vase is on a car that's only ordered. Pots bowl and
// urn are ready, and a crash has left urn's ticket behind.
pub fn stop_in_mid_push() {
  write_file("w/kiln.json", short_kiln_json(400))
  write_journal(
    started(short_kiln_json(400))
      + dry("old", PotSizes("4.5", 900, 10))
      + push_of("old")
      + dry("jar", PotSizes("4.5", 900, 10))
      + push_of("jar", 60)
      + push_of("", 60)
      + arrived("vase", PotSizes("20", 2500, 30))
      + checked("vase", 2.0)
      + ordered("vase", 60)
      + dry("bowl", PotSizes("4.5", 900, 10))
      + dry("urn", PotSizes("8", 6400, 10))
  )

  write_file("w/inbox/urn.json", `{"id": "urn", "weight_kg": 8, "floor_cm2": 6400, "wall_mm": 10}`)
}

pub type Stop = kill | power_cut

pub fn stop_by(stop: Stop, worker: HostProcess) {
  match stop {
    :kill => worker.signal(:kill)
    :power_cut => power_loss()
  }
}

// What the worker may be doing when a command comes.
pub type Mood = feeding | draining | stopped | meter_hangs

pub fn put_in_mood(mood: Mood, worker: HostProcess) {
  match mood {
    :feeding => {}
    :draining => { expect run_command("drain w").exit_code == 0 }
    :stopped => worker.signal(:kill)
    :meter_hangs => {
      set_peer("meter", :stall)
      deliver("e")
    }
  }
}

// Looking at it

// Returns the pots of the push that's under way, if there is one.
pub fn ordered_pots() -> List<Text> {
  (_, some(rest)) = run_command("status w").stdout.cut_text("is under way: ") else return []
  rest.lines()[0].words().map(id => "{id}")
}

// Returns the pots on the status line that has this label.
pub fn listed_as(label: Str) -> List<Text> {
  (_, some(rest)) = run_command("status w").stdout.cut_text("\n{label}: ") else return []
  rest.lines()[0].words().filter(id => id != "none").map(id => "{id}")
}

pub fn is_waiting(id: Str) -> Bool {
  ["ready", "too damp", "to be checked"].any(label => listed_as(label).has(id))
}

// Returns a pot's history without its times.
pub fn story_of(id: Str) -> List<Text> {
  run_command("history w {id}").stdout.lines().map(line => "{line.cut(' ').1 else line}")
}

// A line that's still being written doesn't count.
pub fn journal_pushes() -> Int {
  (read_file("w/journal") else "").cut_last('\n').0.count(`"type":"pushed"`)
}

// Returns what the next program to write the journal has to log about a torn line.
pub fn torn_line_note() -> Text {
  journal = read_file("w/journal") else ""
  torn = journal.cut_last('\n').1 else journal
  if torn.is_empty() { return "" }
  "dropping the journal's last {torn.size} bytes, which can't be read\n"
}

pub fn whole_seconds_stood() -> List<Int> { Peers.stays.map(stay => stay.seconds()) }

// Running commands, and checking what they did

pub fn refusal(message: Str) -> CommandResult {
  CommandResult { exit_code: 1, stderr: "kiln-feeder: {message}\n" }
}

pub fn add_command(id: Str, pot: RealPot) -> Text {
  "add w {id} --weight-kg {pot.kg} --floor-cm2 {pot.cm2} --wall-mm {pot.wall_mm}"
}

// The plant is only told of a pot if add accepts it, and fails the test if it's fired as another.
pub fn add_and_check(id: Str, pot: RealPot) {
  (was_waiting, had_entered) = (is_waiting(id), Peers.entered.has(id))
  ended = run_command(add_command(id, pot))
  if not Peers.pots.has(id) {
    expect ended == CommandResult {}
    Peers.pots[id] = pot
  } else if Peers.pots[id] != pot or had_entered {
    expect ended.exit_code == 1 and ended.stderr.contains("already")
  } else if was_waiting and is_waiting(id) {
    expect ended == CommandResult {}
  }
}

pub fn expect_withdrawn(id: Str, stderr: Str = "") {
  began = Clock.monotonic()
  expect run_command("withdraw w {id}") == CommandResult { stdout: "withdrawn: {id}\n", stderr }
  expect Clock.monotonic() - began < 5s and not is_waiting(id)
  Peers.take_away(id)
}

pub fn expect_rushed(id: Str, stderr: Str = "") {
  began = Clock.monotonic()
  expect run_command("rush w {id}") == CommandResult { stdout: "rushed: {id}\n", stderr }
  expect Clock.monotonic() - began < 5s
}

// A pot that's in the plant is withdrawn, unless a push has won.
pub fn withdraw_and_check(id: Str) {
  ended = run_command("withdraw w {id}")
  if not Peers.pots.has(id) {
    expect ended == refusal("pot {id} is not waiting")
  } else if ended.exit_code == 0 {
    Peers.take_away(id)
  } else {
    expect_push_has_won(id, ended)
  }
}

// A pot that's in the plant is rushed, unless a push has won or its ticket is unread.
pub fn rush_and_check(id: Str) {
  is_unread = read_file("w/inbox/{id}.json") is not none
  ended = run_command("rush w {id}")
  if ended.exit_code == 0 {
    expect story_of(id).count(line => line == "rushed") == 1
  } else if ended == refusal("pot {id} is not waiting") {
    expect is_unread or not Peers.pots.has(id)
  } else {
    expect_push_has_won(id, ended)
  }
}

fn expect_push_has_won(id: Str, ended: CommandResult) {
  expect ended == refusal("pot {id} is on a car") or ended == refusal("pot {id} is fired")
  expect ordered_pots().has(id) or Peers.entered.has(id)
}

// The plant checks the rules at each push. This checks what has to be true in the end.
pub fn expect_all_fired() {
  expect Peers.entered == Set.of(Peers.pots.keys())
  expect Peers.is_empty()
  for index, car in copy Peers.cars {
    for id in car {
      story = run_command("history w {id}").stdout
      expect story.contains("assigned to car {index + 1}\n") and story.ends_with(" fired\n")
      expect story.count("arrived") == 1 + story.count("withdrawn")
      expect story.count("withdrawn") <= (Peers.withdrawals.get(id) else 0)
      expect story.count("position") == Peers.moves[id]
    }
  }
}

// A push has to come within 10 ms of being due. It gets more only for the second syncs of the
// journal's lines that fell within its delay.
pub fn expect_prompt(delay: Delay) {
  due = delay.ended_at - delay.length
  second_syncs = second_sync_ends().count(end => due < end <= delay.ended_at)
  expect delay.length <= 10ms + sync_time * second_syncs
}

const sync_time = 2ms  // The simulated disk takes 1 ms to write what's added, and 1 ms to sync it.

// A line is dated just before its two syncs.
fn second_sync_ends() -> List<Moment> {
  (read_file("w/journal") else "").lines().map(line => {
    date = line.split('"').get(3) else panic("a line begins with its date")
    (time.parse(date) else panic("the date is valid")) + sync_time * 2
  })
}
