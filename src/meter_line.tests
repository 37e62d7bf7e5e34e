import ./samples { small_kiln, thin }
import ./works { Rushed }

type Trial { works: Works, line: MeterLine = MeterLine(), now: MonotonicTime }

fn Trial.add(edit self, ids: Str) {
  for id in ids.words() {
    @works.apply(:arrived(thin(id)))
    @line.add_first_check(@works.check_for(id))
  }
}

// Begins every call that can begin, and returns their pots.
fn Trial.begin(edit self) -> Text {
  var ids = List<Text>()
  while @line.begin_call(@works, @now) is some(check) { ids.push(check.pot) }
  ids.join(" ")
}

// These calls end, with a reading or without.
fn Trial.end(edit self, ids: Str, has_failed: Bool = false) {
  for id in ids.words() {
    check = @works.check_for(id)
    if has_failed { @line.end_failed_call(check, @now) } else { @line.end_call(check) }
  }
}

// Pots a to d have the meter, e and f are in line, and the retries of x and y have come due.
fn busy_meter() -> Trial {
  var trial = Trial { works: Works(small_kiln()), now: Clock.monotonic() }
  trial.add("x y a b c d e f")
  expect trial.begin() == "x y a b"
  trial.end("x y", has_failed: true)
  expect trial.begin() == "c d" and trial.line.next_retry() == trial.now + 5s
  trial.now += 5s
  expect trial.begin() == "" and trial.line.next_retry() is none
  trial
}

test "retries that are due get the next turns, and then the main line does" {
  var trial = busy_meter()
  trial.end("a b c")
  expect trial.begin() == "x y e"
}

test "a rushed pot's first check goes ahead of retries that are due" {
  var trial = busy_meter()
  trial.works.apply(:rushed(Rushed { pot: "f" }))
  trial.end("a")
  expect trial.begin() == "f"
  trial.end("b c d")
  expect trial.begin() == "x y e"
}
