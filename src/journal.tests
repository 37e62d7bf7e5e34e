import clock { FakeRandom }
import system { FakeDisk, FakeLog }
import ./journals { PotSizes, dry, journal_text, rushed, started, withdrawn }
import ./kiln { Hold, Wait, Zone }
import ./pots { Percent, Pot, Weight }
import ./samples { short_kiln_json, small_kiln, thin }
import ./works { PushOrdered, Reading, Rushed, Withdrawn }

with Fs, Disk, FileInfo, FileControl = FakeDisk.new(),
  Log = FakeLog.new(),
  Random = FakeRandom.new()

fn here() -> Folder { Folder { top: "." } }

// Opens the journal as a worker would, adds these pots, and returns all that are waiting.
fn reopen_and_add(ids: [PotId]) -> Text {
  var journal = Journal.open(here(), small_kiln())
  journal.record(:started(small_kiln()))
  for id in ids { journal.record(:arrived(thin(id))) }
  journal.works.waiting.keys().join(" ")
}

test "what's recorded outlasts a power cut" {
  _ = reopen_and_add(["a", "b"])
  Disk.restart(each(0..9))
  expect reopen_and_add(["c"]) == "a b c"
}

test "a last line that was cut short is dropped" {
  _ = reopen_and_add(["a", "b"])
  whole = io.read("journal")
  io.save("journal", whole[..whole.size - each(1..100)])
  expect reopen_and_add(["c"]) == "a c"
  expect reopen_and_add([]) == "a c"
}

test "damage before the last line is reported, and the file is left alone" {
  _ = reopen_and_add(["a", "b"])
  spoiled = io.read_text("journal").replace(`"id":"a"`, `"id":"z"`)
  io.save("journal", spoiled)
  message = reopen_and_add([]) catch e { "{e}" }
  expect message == "line 2 of ./journal is damaged"
  expect io.read_text("journal") == spoiled
}

type Reach = Int where 0 <= it <= 3
type Offset = Int where -3 <= it <= 3
type Filler = u8 where it == 0 or it == ' ' or it == '}' or it == '\n'

// A place that's near the start, the middle or the end of one of the journal's last lines.
data Spot { lines_back: Reach, is_in_middle: Bool, offset: Offset }

fn Spot.find_in(self, lines: [Text]) -> Int {
  end = lines[..lines.size - @lines_back].sum(line => line.size)
  min(end - 40 * Int(@is_in_middle) + @offset, lines.sum(line => line.size))
}

test "damage is refused unless it's one last line that can hide no whole entry" (
  ends: [Spot; 2],
  filler: Filler,
  cut: Spot?,
) {
  ids: List<PotId> = ["a", "b", "c", "d", "e"]
  _ = reopen_and_add(ids)
  lines = io.read_text("journal").lines().map(line => "{line}\n")
  var spoiled = io.read("journal")
  (one, other) = (ends[0].find_in(lines), ends[1].find_in(lines))
  for at in min(one, other)..max(one, other) { spoiled[at] = filler }
  if cut is some(spot) { spoiled.truncate(spot.find_in(lines)) }
  io.save("journal", spoiled)

  beginnings = List.filled_by(lines.size, last => lines[..last + 1].join(""))
  intact = beginnings.count(beginning => spoiled.starts_with(beginning))
  rest = spoiled[beginnings[intact - 1].size..]
  has_later_line = rest.find('\n') is some(at) and at < rest.size - 1
  hides_entry = lines.any(line => rest.contains(line.trim_end()) and rest.size > line.size)

  outcome = reopen_and_add([]) catch e { "{e}" }
  if has_later_line or hides_entry {
    expect outcome == "line {intact + 1} of ./journal is damaged" and io.read("journal") == spoiled
  } else {
    expect outcome == ids[..intact - 1].join(" ")
    expect rest.is_empty() or Log.lines.any(line => line.contains(" {rest.size} byte"))
  }
}

// Returns the worker's journal, after it or a killed command has begun to drop a torn line.
fn open_with_torn_line(torn: Str, is_cut_by_command: Bool) -> Journal {
  if not is_cut_by_command {
    io.save("journal", io.read_text("journal") + torn)
    return Journal.open(here(), small_kiln())
  }

  var journal = Journal.open(here(), small_kiln())
  _ = journal.let_others_in(() => {
    _ = tasks.sleep(1s)
    file = io.open_to_write("journal")
    file.add(torn)
    file.sync()
    file.resize(file.size() - torn.size)
  })

  journal
}

test "whatever a power cut leaves still opens, even if it comes as a torn line is replaced" {
  set_time_limit(120s)
  _ = reopen_and_add(["a", "p".repeat(100)])
  line = journal_text(withdrawn("a"))
  var journal = open_with_torn_line(line[..line.size - each(1, 30)], each(false, true))

  // A long line has several pieces, and a power cut can keep any of them.
  zones: List<Zone> = [Zone { name: "z".repeat(1200), positions: 1, seconds: [1s, 1s] }]
  changes = each(0..=8)
  Disk.power_loss_after = changes
  journal.record(:started(Kiln { ..small_kiln(), zones })) catch _ { expect changes < 8 }
  _ = take journal
  Disk.restart(each(0..100))
  expect reopen_and_add([]).starts_with("a p")
}

test "a line that breaks a rule is damage, even with the right checksum" {
  _ = reopen_and_add(["a"])
  events: List<Event> = [
    :pushed,
    :arrived(thin("a")),
    :checked(Reading { pot: "z", moisture_percent: 1.0 }),
    :push_ordered(PushOrdered { pots: ["a"], stood_seconds: 1h }),
  ]
  text = json.encode(Entry { at: Clock.now(), event: events[each(0..4)] })
  io.append_lines("journal", "{checksum(text)} {text}\n")
  message = reopen_and_add([]) catch e { "{e}" }
  expect message == "line 3 of ./journal is damaged"
}

fn read_back(event: Event) -> Event {
  json.decode_saved<Entry>(json.encode(Entry { at: Clock.now(), event })).event
}

// If a stay or a reading were rounded, a push that was allowed could be refused on the next start.
test "an event reads back exactly" (pot: Pot, reading: Reading, push: PushOrdered) {
  events: List<Event> = [:arrived(pot), :checked(reading), :push_ordered(push)]
  for event in events { expect read_back(event) == event }
}

// If it didn't, the worker would take its settings to have changed.
test "a kiln reads back exactly" (
  zone: Zone,
  weight: Weight,
  percent: Percent,
  wait: Wait,
  hold: Hold?,
) {
  kiln = Kiln {
    ..small_kiln(),
    car_weight_kg: weight,
    max_moisture_percent: percent,
    zones: [Zone { ..zone, seconds: [wait, 1us] }],
    hold_pushes: if hold is some(pushes) { [0, pushes] } else { none },
  }

  expect read_back(:started(kiln)) == :started(kiln)
}

test "only one worker has the journal at a time" {
  _first = Journal.open(here(), small_kiln())
  message = reopen_and_add([]) catch e { "{e}" }
  expect message == "another worker is feeding this kiln"
}

fn waiting_at_a_visit() -> Text {
  turn = visit(here(), 1s) catch e { return "{e}" }
  if turn is :journal(journal) { journal.works.waiting.keys().join(" ") } else { "no journal" }
}

test "a command gets its turn only while the worker lets it in" {
  var journal = Journal.open(here(), small_kiln())
  journal.record(:started(small_kiln()))
  journal.record(:arrived(thin("a")))
  expect waiting_at_a_visit().contains("busy")

  var seen = ""
  expect journal.let_others_in(() => seen = waiting_at_a_visit()).is_empty()
  journal.record(:arrived(thin("b")))
  expect seen == "a"
}

test "a visit makes no journal, and leaves a torn line alone" {
  expect waiting_at_a_visit() == "no journal" and not io.exists("journal")
  _ = reopen_and_add(["a"])
  torn = io.read_text("journal") + "92d9"
  io.save("journal", torn)
  expect waiting_at_a_visit() == "a" and io.read_text("journal") == torn
}

test "the worker takes in what a killed command wrote, and drops what it tore" {
  var journal = Journal.open(here(), small_kiln())
  for event in [Event.started(small_kiln()), :arrived(thin("a")), :arrived(thin("b"))] {
    journal.record(event)
  }

  unsynced = journal_text(withdrawn("a"))
  torn = each("", "92d9")
  expect journal.let_others_in(() => io.open_to_write("journal").add(unsynced + torn)) == ["a"]
  expect journal.let_others_in(() => {}).is_empty() and io.read_text("journal").ends_with(unsynced)

  _ = take journal
  Disk.restart(each(0..9))
  expect reopen_and_add([]) == "b"
}

test "a rush that the worker has taken in outlasts a power cut, even if its command was killed" {
  var journal = Journal.open(here(), small_kiln())
  for event in [Event.started(small_kiln()), :arrived(thin("a"))] { journal.record(event) }

  unsynced = journal_text(rushed("a"))
  expect journal.let_others_in(() => io.open_to_write("journal").add(unsynced)).is_empty()
  expect journal.works.rushed.keys() == ["a"]

  _ = take journal
  Disk.restart(each(0..9))
  expect io.read_text("journal").ends_with(unsynced)
}

type Meddling = replace | cut | remove | repeat_a_line

test "the worker stops if the journal is meddled with between its turns" {
  var journal = Journal.open(here(), small_kiln())
  journal.record(:started(small_kiln()))
  first_line = io.read_text("journal")
  journal.record(:arrived(thin("a")))

  meddling = each(Meddling.all)
  expect journal.let_others_in(() => match meddling {
    :replace => io.save("journal", first_line)
    :cut => io.open_to_write("journal").resize(first_line.size)
    :remove => io.remove("journal")
    :repeat_a_line => io.append_lines("journal", first_line)
  }) fails io.Error { reason: :changed, .. }
}

const block_bytes = 4096  // A failed sync loses whole blocks, and a new one can't be mended.

// Writes a journal in which a and b are ready, and this event's newline will come at `newline_at`.
fn save_journal_before(event: Event, newline_at: Int) {
  (settings, pots) = (short_kiln_json(400), dry("a b", PotSizes("1", 1, 1)))
  text = json.encode(Entry { at: Clock.now(), event })
  room = newline_at - "{checksum(text)} {text}".size - journal_text(started(settings) + pots).size
  io.save("journal", journal_text(started(settings.replace("fire", "f".repeat(4 + room))) + pots))
}

// Adds to `promised` the lines that a turn has gone by, without touching the disk.
fn Journal.promise(self, edit promised: List<u8>) {
  expect Fs.files["journal"].starts_with(promised)
  promised = copy Fs.files["journal"][..@place.end]
}

// A command takes its turn and records an event, if it has one. It gives up at any failure.
fn command(event: Event?, edit promised: List<u8>) {
  var turn = visit(here(), 1s) catch _ { return }
  :journal(journal) = edit turn else panic("the journal has entries")
  journal.promise(edit promised)
  journal.record(event else return) catch _ { return }
  journal.promise(edit promised)
}

// The disk makes `good` changes and then fails once, or else until it's told otherwise.
fn fail_after(good: Int, is_for_good: Bool) {
  Fs.failing_changes = [good] + List.filled(9 * Int(is_for_good), 0)
}

// Everything that's promised to the owner, or sent to the pusher, rests on this.
test "whatever a turn has read or recorded outlasts a power cut, however the disk failed before" {
  set_time_limit(120s)
  event = each<Event>(
    :rushed(Rushed { pot: "a" }),
    :withdrawn(Withdrawn { pot: "a" }),
    :arrived(thin("c")),
    :push_ordered(PushOrdered { pots: ["a"], stood_seconds: 1h }),
  )

  save_journal_before(event, block_bytes + each(-500, -1, 0, 1, 30))
  var promised = List<u8>()
  good = each(0..=9)
  fail_after(good, each(false, true))
  command(event, edit promised)
  if good == 9 { expect promised.size > block_bytes - 500 }  // So no change is left out.

  // The next turn may fail too. The last may just look, as a repeated rush does.
  if each(false, true) {
    fail_after(each(0..5), true)
    command(:arrived(thin("d")), edit promised)
  }

  Fs.failing_changes = []
  command(each<Event?>(none, :rushed(Rushed { pot: "b" })), edit promised)
  Disk.restart(each(0..2))
  expect io.read("journal").starts_with(promised) and waiting_at_a_visit().words().has("b")
}

test "what the worker takes in from a command outlasts a power cut, however the disk failed" {
  event = each<Event>(:rushed(Rushed { pot: "a" }), :withdrawn(Withdrawn { pot: "a" }))
  save_journal_before(event, block_bytes + each(-500, -1, 0, 1, 30))
  var journal = Journal.open(here(), small_kiln()), promised = List<u8>()
  _ = journal.let_others_in(() => {
    fail_after(each(0..=9), each(false, true))
    command(event, edit promised)
    Fs.failing_changes = []
  })

  if each(false, true) { journal.record(:arrived(thin("c"))) }
  journal.promise(edit promised)
  _ = take journal
  Disk.restart(each(0..2))
  expect io.read("journal").starts_with(promised) and waiting_at_a_visit().words().has("b")
}
