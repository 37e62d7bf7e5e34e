import clock { FakeRandom }
import file_details
import json
import system { FakeDisk, FakeLog }
import tasks
import ./samples { small_kiln, thick, thin }

with Fs, Disk, FileInfo, FileControl = FakeDisk.new(),
  Log = FakeLog.new(),
  Random = FakeRandom.new()

fn works_folder() -> Folder { Folder { top: "w" } }

fn admitted(max_tickets: Size = 100) -> List<PotId> {
  io.make_folders("w")
  var journal = Journal.open(works_folder(), small_kiln())
  var intake = Intake(works_folder())
  journal.record(:started(small_kiln()))
  intake.admit(edit journal, max_tickets)
}

test "tickets are taken a batch at a time, and other files are left alone" {
  for pot in [thin("a"), thin("b"), thin("c")] { works_folder().add_ticket(pot) }
  io.save("w/inbox/d.part", "")
  io.make_folders("w/inbox/e.json")
  expect admitted(2) == ["a", "b"]
  expect admitted(2) == ["c"]
  expect io.list_names("w/inbox") == ["d.part", "e.json"]
}

test "a repeated ticket is dropped, and another pot with the same id is rejected" {
  works_folder().add_ticket(thin("a"))
  expect admitted() == ["a"]
  works_folder().add_ticket(thin("a"))
  expect admitted().is_empty() and not io.exists("w/rejected")
  works_folder().add_ticket(thick("a"))
  expect admitted().is_empty() and io.list_names("w/rejected") == ["a.json"]
}

test "a ticket that a killed worker removed doesn't come back after the next has run" {
  works_folder().add_ticket(thin("a"))
  io.remove("w/inbox/a.json", durable: false)
  expect admitted().is_empty()
  Disk.restart(each(0..9))
  expect io.list_names("w/inbox").is_empty()
}

test "a bad ticket is set aside, and doesn't stop the next" {
  io.make_folders("w/inbox")
  negative = `{"id":"a","weight_kg":-1,"floor_cm2":1,"wall_mm":1}`
  bad: List<Text> = ["", `{"id":"a"}`, negative, " ".repeat(2 << 20)]
  io.save("w/inbox/a.json", bad[each(0..4)])
  works_folder().add_ticket(thin("b"))
  expect admitted() == ["b"]
  expect io.list_names("w/rejected") == ["a.json"] and io.list_names("w/inbox").is_empty()
}

test "a ticket that's a link is set aside, wherever it leads" {
  io.make_folders("w/inbox")
  io.save("w/real", json.encode(thin("a")))
  file_details.make_symlink(each<Path>("../real", "../missing", ".."), "w/inbox/a.json")
  works_folder().add_ticket(thin("b"))
  expect admitted() == ["b"]
  expect io.list_names("w/inbox").is_empty() and io.list_names("w/rejected") == ["a.json"]
}

test "a rejected ticket doesn't replace an earlier one of the same name" {
  name = each("a.json", "{"a".repeat(250)}.json")
  io.make_folders("w/inbox")
  for text in ["one", "two", "three"] {
    io.save("w/inbox/{name}", text)
    expect admitted().is_empty()
  }

  expect rejected_texts() == ["one", "three", "two"]
}

fn rejected_texts() -> List<Text> {
  if not io.exists("w/rejected") { return [] }
  texts = io.list("w/rejected").map(entry => {
    if entry.stat.kind is :link { "a link" } else { io.read_text("w/rejected/{entry.name}") }
  })

  texts.sorted()
}

type Name = a | b

// A ticket's file name needn't be its pot's id.
data Delivery { file: Name, id: Name, content: Content }
type Content = thin | thick | garbled | link
type Deliveries = List<Delivery> where it.size <= 12

test "every ticket becomes a pot, repeats one or is kept in rejected" (deliveries: Deliveries) {
  io.make_folders("w/inbox")
  var journal = Journal.open(works_folder(), small_kiln())
  journal.record(:started(small_kiln()))

  var pots = List<Pot>(), set_aside = List<Text>()
  for index, delivery in deliveries {
    id = "{delivery.id.name}"
    pot = if delivery.content is :thin { thin(id) } else { thick(id) }
    text = match delivery.content {
      :thin | :thick => json.encode(pot)
      :garbled => "garbled {index}"
      :link => "a link"
    }

    path: Path = "w/inbox/{delivery.file.name}.json"
    if delivery.content is :link {
      file_details.make_symlink("../journal", path)
    } else {
      io.save(path, text)
    }

    var intake = Intake(works_folder())
    _ = intake.admit(edit journal, 100)
    expect io.list_names("w/inbox").is_empty()

    if delivery.content is :garbled | :link or pots.any(known => known.id == id and known != pot) {
      set_aside.push(text)
    } else {
      pots.push_unique(pot)
    }
  }

  expect journal.works.waiting.values().map(waiting => waiting.pot) == pots
  expect rejected_texts() == set_aside.sorted()
}

test "a listed ticket that's withdrawn is passed over, and its correction goes to the back" {
  for pot in [thin("a"), thin("b"), thin("c"), thin("d")] { works_folder().add_ticket(pot) }
  var journal = Journal.open(works_folder(), small_kiln()), intake = Intake(works_folder())
  journal.record(:started(small_kiln()))
  expect intake.admit(edit journal, 1) == ["a"]

  works_folder().discard_tickets(["b.json", "c.json"])
  works_folder().add_ticket(thick("b"))
  expect intake.admit(edit journal, 100) == ["d"]
  _ = tasks.sleep(1s)
  expect intake.admit(edit journal, 100) == ["b"]
}

test "a pot's tickets are those with its id, and a bad one with its name" {
  io.make_folders("w/inbox")
  io.save("w/inbox/a.json", json.encode(thin("b")))
  io.save("w/inbox/b.json", "garbled")
  file_details.make_symlink("../../elsewhere", "w/inbox/c.json")
  expect works_folder().tickets_for("a").is_empty()
  expect works_folder().tickets_for("b").sorted() == ["a.json", "b.json"]

  works_folder().discard_tickets(works_folder().tickets_for("c"))
  expect io.list_names("w/inbox") == ["a.json", "b.json"]
}
