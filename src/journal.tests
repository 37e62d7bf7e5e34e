import clock { FakeRandom }
import system { FakeDisk, FakeLog }
import ./pots { PotId }
import ./samples { small_kiln, thin }

with Fs, Disk, FileInfo, FileControl = FakeDisk.new(),
  Log = FakeLog.new(),
  Random = FakeRandom.new()

// Opens the journal as a worker would, adds these pots, and returns all that are waiting.
fn reopen_and_add(ids: [PotId]) -> Text {
  var journal = Journal.open("journal", small_kiln())
  journal.record(:started(small_kiln()))
  for id in ids { journal.record(:arrived(thin(id))) }
  journal.works.waiting.keys().join(" ")
}

test "what's recorded outlasts a power cut" {
  _ = reopen_and_add(["a", "b"])
  Disk.restart(each(0..9))
  expect reopen_and_add(["c"]) == "a b c"
}

test "a last line that was cut short is dropped" {
  _ = reopen_and_add(["a", "b"])
  whole = io.read("journal")
  io.save("journal", whole[..whole.size - each(1..100)])
  expect reopen_and_add(["c"]) == "a c"
  expect reopen_and_add([]) == "a c"
}

test "damage before the last line is reported, and the file is left alone" {
  _ = reopen_and_add(["a", "b"])
  spoiled = io.read_text("journal").replace(`"id":"a"`, `"id":"z"`)
  io.save("journal", spoiled)
  message = reopen_and_add([]) catch e { "{e}" }
  expect message == "line 2 of journal is damaged"
  expect io.read_text("journal") == spoiled
}

test "only one worker has the journal at a time" {
  _first = Journal.open("journal", small_kiln())
  message = reopen_and_add([]) catch e { "{e}" }
  expect message == "another worker is feeding this kiln"
}
