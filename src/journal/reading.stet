// Reading the journal's entries back, and replaying them.
part of journal

// How many entries have been read, and where the last one ends.
data Place { lines: Size = 0, end: Size = 0 }

// Reads on through the first `size` bytes. `accept` returns false for an entry that breaks a rule.
fn Place.read_on(edit self, file: io.File, size: Size, accept: fn(Entry) -> Bool fails io.Error) {
  start = @end
  var at = start, lines = streams.LineReader.new(system.no_limit)
  loop {
    has_line = lines.next(() => file.next_at(edit at)) catch streams.LineTooLong(_) {
      panic("a line has no limit")
    }

    if not has_line { break }
    (number, end) = (@lines + 1, start + lines.at)

    line = lines.line_with_ending().first_items(size - @end)
    text = (if line.ends_with("\n") { verified(lines.line()) } else { none }) else {
      if not may_be_torn(line, is_last: end >= size) { fail damaged(file, number) }
      break
    }

    entry = json.decode_saved<Entry>(text) catch _ { fail damaged(file, number) }
    if not accept(entry) { fail damaged(file, number) }
    self = Place { lines: number, end }
  }
}

// `works` is none if there are no entries.
data Replayed { works: Works? = none, place: Place = Place {} }

fn Replayed.read_on(edit self, file: io.File, size: Size, follow: fn(Entry, Works)) {
  @place.read_on(file, size, entry => {
    if @works is none and entry.event is :started(kiln) { @works = Works(kiln) }
    edit works = @works else return false
    works.apply(entry.event) catch _ { return false }
    follow(entry, works)
    true
  })
}

// Reads a journal without taking a turn, and passes `follow` each entry and the state that it led
// to. Returns none if there are no entries.
pub fn replay(file: io.File, follow: fn(Entry, Works)) -> Works? {
  var replayed = Replayed {}
  replayed.read_on(file, file.size(), follow)
  take replayed.works
}
