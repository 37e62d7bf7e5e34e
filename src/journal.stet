// The record of everything that has happened, which is also the worker's only saved state. Each
// line is a checksum, a space and an entry in JSON.
//
// The worker and the commands that change the line take turns at the journal, and a turn covers the
// inbox too. So nothing that's decided in a turn can be out of date.
//
// What a failed sync has lost still reads back until the power fails, and the next turn can't tell.
// So a line only counts once it has its newline, which is written after the rest is safe. That
// leaves just the last newline in doubt, and a turn writes it again before it goes by that line.
import crc
import error
import io
import json { Json }
import streams
import system
import tasks
import ./folder { Folder }
import ./kiln { Kiln }
import ./pots { PotId }
import ./works { Event, Works }

const checksum_bytes = 8

// What follows each checksum. It can't come inside an entry, where a text's quotes are escaped.
const entry_mark = ` {"at"`

const sector_bytes = 512  // Every disk's blocks are a multiple of this.

pub data Entry { at: Moment, event: Event }

pub Entry is Json { is_saved = true }

pub unique type Journal {
  folder: Folder,
  worker_lock: io.Lock? = none,
  turn: io.Appender?,  // only none inside `let_others_in`
  place: Place,
  pub readonly works: Works,
}

// Opens the journal for the worker, and begins its turn. `kiln` is only used if the journal is new.
pub fn Journal.open(folder: Folder, kiln: Kiln) -> Journal {
  claim if succeeds { io.File.sync returned _ }

  worker_lock = io.lock(folder.worker_lock(), 0s) catch io.Error { reason: :busy, .. } {
    fail error.other("another worker is feeding this kiln")
  }

  (turn, replayed) = read_and_begin_turn(folder, forever)
  Journal {
    folder,
    worker_lock,
    turn,
    place: replayed.place,
    works: take replayed.works else Works(kiln),
  }
}

// A command's turn, which lasts until this is dropped. With no journal to lock, it holds the gate.
pub unique type Visit = no_journal(io.Lock) | empty_journal(io.Appender) | journal(Journal)

// Waits twice for a turn, and fails if either wait is longer than `patience`.
pub fn visit(folder: Folder, patience: Duration) -> Visit {
  if not io.exists(folder.journal()) {
    gate = io.lock(folder.gate(), patience)
    if not io.exists(folder.journal()) { return :no_journal(gate) }
  }

  (turn, replayed) = read_and_begin_turn(folder, patience)
  works = take replayed.works else return :empty_journal(turn)
  :journal(Journal { folder, turn, place: replayed.place, works })
}

// Returns the gate too. Whoever has that is next, so a busy worker can't take turn after turn while
// a command waits.
fn begin_turn(
  folder: Folder,
  take since: io.Bookmark?,
  patience: Duration,
) -> (io.Lock, io.Appender) {
  var bookmark = since
  tasks.limit_waits(patience, () => {
    gate = io.lock(folder.gate())
    (gate, io.open_appender(folder.journal(), bookmark.take()))
  })
}

// Nearly all of the reading comes between two short turns, so that a long journal holds nobody up.
fn read_and_begin_turn(folder: Folder, patience: Duration) -> (io.Appender, Replayed) {
  claim if succeeds { io.File.sync returned _ }

  (first_gate, glance) = begin_turn(folder, none, patience)
  _ = take first_gate
  size = glance.size
  bookmark = glance.into_bookmark()
  var replayed = Replayed {}
  replayed.read_on(io.open(folder.journal()), size, (_, _) => {})

  (gate, turn) = begin_turn(folder, bookmark, patience)
  if turn.change is :other { replayed = Replayed {} }
  replayed.read_on(turn.file, turn.size, (_, _) => {})
  (secure_last_line(folder, gate, turn, replayed.place, patience), replayed)
}

// Writes the last newline again and syncs it, since its writer may have been killed or have failed.
// An Appender only adds, so the turn is broken off for this, and the gate keeps everyone else out.
fn secure_last_line(
  folder: Folder,
  take _gate: io.Lock,
  take turn: io.Appender,
  place: Place,
  patience: Duration,
) -> io.Appender {
  claim if succeeds { io.File.sync returned _ }

  file = io.open_to_write(folder.journal(), create: false)
  bookmark = turn.into_bookmark() else fail file.error(:changed)
  if place.end > 0 { file.write_at(place.end - 1, "\n") }
  file.sync()

  resumed = io.open_appender(folder.journal(), bookmark, patience)
  if resumed.change is not :same { fail file.error(:changed) }
  resumed
}

// Ends the worker's turn, calls `wait`, and begins the next. Takes in the withdrawals and rushes
// that commands recorded in between, and returns the pots that were withdrawn.
pub fn Journal.let_others_in(edit self, wait: fn()) -> List<PotId> {
  claim before Works.apply(_, event) { event is :withdrawn(_) | :rushed(_) }

  last_turn = @turn.take() else panic("the worker has its turn")
  modified = last_turn.file.stat().modified
  bookmark = last_turn.into_bookmark()
  wait()

  (gate, turn) = begin_turn(@folder, bookmark, forever)
  if turn.change is :other { fail turn.file.error(:changed) }

  known = @place
  var ids = List<PotId>()
  @place.read_on(turn.file, turn.size, entry => {
    if entry.event is not :withdrawn(_) | :rushed(_) { fail turn.file.error(:changed) }
    @works.apply(entry.event) catch _ { return false }
    if entry.event is :withdrawn(withdrawn) { ids.push(withdrawn.pot) }
    true
  })

  if @place != known {
    @turn = secure_last_line(@folder, gate, turn, @place, forever)
  } else {
    // A command may have dropped a torn line, and been killed before it synced that.
    if turn.file.stat().modified != modified { turn.file.sync() }
    @turn = turn
  }

  @drop_torn_end()
  ids
}

// Checks an event against the rules, and returns once it's safely on the disk. After a failure,
// `works` may be ahead of the file, so the worker has to stop.
pub fn Journal.record(edit self, event: Event) {
  // Old journals turned pots away, so `Works.apply` can't refuse that.
  proved require event is not :turned_away(_)

  // A pot that has arrived only leaves the line on a car, or by being withdrawn.
  claim every id, was in old @works.waiting {
    @works.waiting.get(id)?.pot == was.pot
      or (@works.tunnel.entering is some(car) and car.load.any(item => item.pot == was.pot))
      or (event is :withdrawn(withdrawn) and withdrawn.pot == id)
  }

  claim before io.Appender.add(_, _) { Works.apply returned _ }

  // Nothing is added, not even the newline, until what came before it is synced.
  claim before io.Appender.add(_, _) {
    after io.Appender.add(_, _) returned _ { io.Appender.sync returned _ }
  }

  claim if succeeds {
    io.Appender.add returned _
      and after io.Appender.add(_, _) returned _ { io.Appender.sync returned _ }
  }

  @works.apply(event) catch e { panic("the worker tried to break a rule: {e}") }
  @drop_torn_end()
  edit turn = @turn else panic("an event is recorded in a turn")
  turn.add(line_at(turn.size, Entry { at: Clock.now(), event }))
  turn.sync()
  turn.add("\n")
  turn.sync()
  @place = Place { lines: @place.lines + 1, end: turn.size }
}

// Returns an entry's line, without its newline. If that would begin a block, a space moves it on,
// since a new block whose sync has failed stays lost even when it's written again.
fn line_at(start: Size, entry: Entry) -> Text {
  var text = json.encode(entry)
  if (start + checksum_bytes + 1 + text.size) % sector_bytes == 0 {
    text.insert(text.size - 1, " ")
  }

  "{checksum(text)} {text}"
}

fn Journal.drop_torn_end(edit self) {
  if edit @turn is some(turn) and turn.size > @place.end {
    dropped = (turn.size - @place.end).with_noun("byte", "bytes")
    Log.line("dropping the journal's last {system.unquoted_line(dropped)}, which can't be read")
    turn.cut_to(@place.end)

    // Or a power cut could mix the dropped line with the next, which would look like damage.
    turn.sync()
  }
}

// How many entries have been read, and where the last one ends.
data Place { lines: Size = 0, end: Size = 0 }

// Reads on through the first `size` bytes. `accept` returns false for an entry that breaks a rule.
fn Place.read_on(edit self, file: io.File, size: Size, accept: fn(Entry) -> Bool fails io.Error) {
  start = @end
  var at = start, lines = streams.LineReader.new(system.no_limit)
  loop {
    has_line = lines.next(() => file.next_at(edit at)) catch streams.LineTooLong(_) {
      panic("a line has no limit")
    }

    if not has_line { break }
    (number, end) = (@lines + 1, start + lines.at)

    // Each line is synced before the next is written, so a crash can only spoil the last one.
    line = lines.line_with_ending().first_items(size - @end)
    text = (if line.ends_with("\n") { verified(lines.line()) } else { none }) else {
      if end < size or hides_entry(line) { fail damaged(file, number) }
      break
    }

    entry = json.decode_saved<Entry>(text) catch _ { fail damaged(file, number) }
    if not accept(entry) { fail damaged(file, number) }
    self = Place { lines: number, end }
  }
}

// `works` is none if there are no entries.
data Replayed { works: Works? = none, place: Place = Place {} }

fn Replayed.read_on(edit self, file: io.File, size: Size, follow: fn(Entry, Works)) {
  @place.read_on(file, size, entry => {
    if @works is none and entry.event is :started(kiln) { @works = Works(kiln) }
    edit works = @works else return false
    works.apply(entry.event) catch _ { return false }
    follow(entry, works)
    true
  })
}

// Reads a journal without taking a turn, and passes `follow` each entry and the state that it led
// to. Returns none if there are no entries.
pub fn replay(file: io.File, follow: fn(Entry, Works)) -> Works? {
  var replayed = Replayed {}
  replayed.read_on(file, file.size(), follow)
  take replayed.works
}

fn checksum(text: [u8]) -> Text { crc.crc32(0, text).hex(checksum_bytes) }

// Returns a line's JSON, if it matches its checksum.
fn verified(line: [u8]) -> [u8]? {
  (sum, some(text)) = line.cut(' ') else return none
  if sum == checksum(text).bytes { text } else { none }
}

// Whether a bad line has a whole entry with its checksum, and more besides than a spoiled newline.
// No torn write looks like that, so it's several lines that have been run together.
fn hides_entry(line: [u8]) -> Bool {
  var from = 0
  while line[from..].find_bytes(entry_mark) is some(found) {
    space = from + found
    from = space + 1
    expected = line.slice(space - checksum_bytes, space) else continue
    (text, _) = line[from..].cut_bytes(entry_mark)

    var sum: u32 = 0
    for at, byte in text {
      sum = crc.crc32(sum, [byte])
      other_bytes = line.size - (checksum_bytes + 1) - (at + 1)
      if byte == '}' and sum.hex(checksum_bytes).bytes == expected and other_bytes > 1 {
        return true
      }
    }
  }

  false
}

fn damaged(file: io.File, line_number: Int) -> error.Error {
  error.other("line {line_number} of {file.name} is damaged")
}
