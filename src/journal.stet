// The record of everything that has happened, which is also the worker's only saved state. Each
// line is a checksum, a space and an entry in JSON.
import crc
import error
import io
import json { Json }
import streams
import system
import ./kiln { Kiln }
import ./works { Event, Works }

pub data Entry { at: Moment, event: Event }

pub Entry is Json { is_saved = true }

// The open file holds a lock, which keeps a second worker out.
pub unique type Journal { log: io.Appender, pub readonly works: Works }

// Opens the journal to add to it. `kiln` is only used if the journal is new.
pub fn Journal.open(path: Path, kiln: Kiln) -> Journal {
  claim if succeeds { io.File.sync returned _ }

  var log = io.open_appender(path, wait: 0s) catch io.Error { reason: :busy, .. } {
    fail error.other("another worker is feeding this kiln")
  }

  replayed = replay(log.file, (_, _) => {})
  if replayed.end < log.size {
    Log.line("dropping the journal's last line, which is incomplete")
    log.cut_to(replayed.end)
  }

  // The last worker may have been killed before it synced an order that this one will send.
  log.file.sync()
  Journal { log, works: take replayed.works else Works(kiln) }
}

// Checks an event against the rules, and returns once it's safely on the disk. After a failure,
// `works` may be ahead of the file, so the worker has to stop.
pub fn Journal.record(edit self, event: Event) {
  // Old journals turned away pots that had joined the line, so `Works.apply` can't refuse that.
  proved require if event is :turned_away(away) {
    @works.waiting.get(away.pot)?.has_joined == false
  }

  // A pot that has joined the line only leaves it on a car.
  claim every id, was in old @works.waiting {
    not was.has_joined
      or @works.waiting.get(id)?.pot == was.pot
      or (@works.tunnel.entering is some(car) and car.load.any(item => item.pot == was.pot))
  }

  claim before io.Appender.add(_, _) { Works.apply returned _ }
  claim if succeeds {
    io.Appender.add returned _
      and after io.Appender.add(_, _) returned _ { io.Appender.sync returned _ }
  }

  @works.apply(event) catch e { panic("the worker tried to break a rule: {e}") }
  text = json.encode(Entry { at: Clock.now(), event })
  @log.add("{checksum(text)} {text}\n")
  @log.sync()
}

// `works` is none if there are no entries, and `end` is where the last one ends.
pub data Replayed { works: Works? = none, end: Size = 0 }

// Reads a journal from its start, and passes `visit` each entry and the state that it led to.
pub fn replay(file: io.File, visit: fn(Entry, Works)) -> Replayed {
  var replayed = Replayed {}, lines = streams.LineReader.new(system.no_limit)
  while file.next_line(edit lines) {
    number = lines.number

    // Each line is synced before the next is written, so a crash can only spoil the last one.
    if not lines.line_with_ending().ends_with("\n") { break }
    text = verified(lines.line()) else {
      if lines.at < file.size() { fail damaged(file, number) }
      break
    }

    entry = json.decode_saved<Entry>(text) catch _ { fail damaged(file, number) }
    if replayed.works is none and entry.event is :started(kiln) { replayed.works = Works(kiln) }
    edit works = replayed.works else fail damaged(file, number)
    works.apply(entry.event) catch _ { fail damaged(file, number) }
    visit(entry, works)
    replayed.end = lines.at
  }

  replayed
}

fn checksum(text: [u8]) -> Text { crc.crc32(0, text).hex(8) }

// Returns a line's JSON, if it matches its checksum.
fn verified(line: [u8]) -> [u8]? {
  (sum, some(text)) = line.cut(' ') else return none
  if sum == checksum(text).bytes { text } else { none }
}

fn damaged(file: io.File, line_number: Int) -> error.Error {
  error.other("line {line_number} of {file.name} is damaged")
}
