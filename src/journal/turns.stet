// The worker and the commands that change the line take turns at the journal, and a turn covers the
// inbox too. So nothing that's decided in a turn can be out of date.
part of journal

// A command's turn, which lasts until this is dropped. With no journal to lock, it holds the gate.
pub unique type Visit = no_journal(io.Lock) | empty_journal(io.Appender) | journal(Journal)

// Waits twice for a turn, and fails if either wait is longer than `patience`.
pub fn visit(folder: Folder, patience: Duration) -> Visit {
  if not io.exists(folder.journal()) {
    gate = io.lock(folder.gate(), patience)
    if not io.exists(folder.journal()) { return :no_journal(gate) }
  }

  (turn, replayed) = read_and_begin_turn(folder, patience)
  works = take replayed.works else return :empty_journal(turn)
  :journal(Journal { folder, turn, place: replayed.place, works })
}

// Returns the gate too. Whoever has that is next, so a busy worker can't take turn after turn while
// a command waits.
fn begin_turn(
  folder: Folder,
  take since: io.Bookmark?,
  patience: Duration,
) -> (io.Lock, io.Appender) {
  var bookmark = since
  tasks.limit_waits(patience, () => {
    gate = io.lock(folder.gate())
    (gate, io.open_appender(folder.journal(), bookmark.take()))
  })
}

// Nearly all of the reading comes between two short turns, so that a long journal holds nobody up.
fn read_and_begin_turn(folder: Folder, patience: Duration) -> (io.Appender, Replayed) {
  claim if succeeds { io.File.sync returned _ }

  (first_gate, glance) = begin_turn(folder, none, patience)
  _ = take first_gate
  size = glance.size
  bookmark = glance.into_bookmark()
  var replayed = Replayed {}
  replayed.read_on(io.open(folder.journal()), size, (_, _) => {})

  (gate, turn) = begin_turn(folder, bookmark, patience)
  if turn.change is :other { replayed = Replayed {} }
  replayed.read_on(turn.file, turn.size, (_, _) => {})
  (secure_last_line(folder, gate, turn, replayed.place, patience), replayed)
}

// Ends the worker's turn, calls `wait`, and begins the next. Takes in the withdrawals and rushes
// that commands recorded in between, and returns the pots that were withdrawn.
pub fn Journal.let_others_in(edit self, wait: fn()) -> List<PotId> {
  claim before Works.apply(_, event) { event is :withdrawn(_) | :rushed(_) }

  last_turn = @turn.take() else panic("the worker has its turn")
  modified = last_turn.file.stat().modified
  bookmark = last_turn.into_bookmark()
  wait()

  (gate, turn) = begin_turn(@folder, bookmark, forever)
  if turn.change is :other { fail turn.file.error(:changed) }

  known = @place
  var ids = List<PotId>()
  @place.read_on(turn.file, turn.size, entry => {
    if entry.event is not :withdrawn(_) | :rushed(_) { fail turn.file.error(:changed) }
    @works.apply(entry.event) catch _ { return false }
    if entry.event is :withdrawn(withdrawn) { ids.push(withdrawn.pot) }
    true
  })

  if @place != known {
    @turn = secure_last_line(@folder, gate, turn, @place, forever)
  } else {
    // A command may have dropped a torn line, and been killed before it synced that.
    if turn.file.stat().modified != modified { turn.file.sync() }
    @turn = turn
  }

  @drop_torn_end()
  ids
}
