// The worker and the commands that change the line take turns at the journal, and a turn covers the
// inbox too. So nothing that's decided in a turn can be out of date.
part of journal

// A command's turn, which lasts until this is dropped. With no journal to lock, it holds the gate.
pub unique type Visit = no_journal(io.Lock) | empty_journal(io.Appender) | journal(Journal)

// Waits twice for a turn, and fails if either wait is longer than `patience`.
pub fn visit(folder: Folder, patience: Duration) -> Visit {
  if not io.exists(folder.journal()) {
    gate = io.lock(folder.gate(), patience)
    if not io.exists(folder.journal()) { return :no_journal(gate) }
  }

  (turn, replayed) = read_and_begin_turn(folder, patience)
  works = take replayed.works else return :empty_journal(turn)
  :journal(Journal { folder, turn, place: replayed.place, works })
}

// Returns the gate too. Whoever has that is next, so a busy worker can't take turn after turn while
// a command waits.
fn begin_turn(
  folder: Folder,
  take since: io.Bookmark?,
  patience: Duration,
) -> (io.Lock, io.Appender) {
  var bookmark = since
  tasks.limit_waits(patience, () => {
    gate = io.lock(folder.gate())
    (gate, io.open_appender(folder.journal(), bookmark.take()))
  })
}

// Nearly all of the reading comes between two short turns, so that a long journal holds nobody up.
fn read_and_begin_turn(folder: Folder, patience: Duration) -> (io.Appender, Replayed) {
  claim if succeeds { has_secured_what_it_read() }

  (first_gate, glance) = begin_turn(folder, none, patience)
  _ = take first_gate
  size = glance.size
  bookmark = glance.into_bookmark()
  var replayed = Replayed {}
  replayed.read_on(io.open(folder.journal()), size, (_, _) => {})

  (gate, turn) = begin_turn(folder, bookmark, patience)
  if turn.change is :other { replayed = Replayed {} }
  replayed.read_on(turn.file, turn.size, (_, _) => {})
  (secure(folder, gate, turn, :last_newline(replayed.place.end), patience), replayed)
}

// Ends the worker's turn, calls `wait`, and begins the next. Takes in the withdrawals and rushes
// that commands recorded in between, and returns the pots that were withdrawn.
pub fn Journal.let_others_in(edit self, wait: fn()) -> List<PotId> {
  claim before Works.apply(_, event) { event is :withdrawn(_) | :rushed(_) }

  (bookmark, last_seen) = @end_turn()
  wait()

  (gate, turn) = begin_turn(@folder, bookmark, forever)
  withdrawn = @take_in_commands(turn)
  doubt = last_seen.doubt(turn.file, @place)
  @turn = secure(@folder, gate, turn, doubt, forever)
  @drop_torn_end()
  withdrawn
}

fn Journal.end_turn(edit self) -> (io.Bookmark?, LastSeen) {
  turn = @turn.take() else panic("the worker has its turn")
  last_seen = LastSeen { place: @place, modified: turn.file.stat().modified }
  (turn.into_bookmark(), last_seen)
}

// Replays the lines that have been added since the worker's last turn, and returns the pots that
// were withdrawn. It fails if the file has changed in a way that no command would change it.
fn Journal.take_in_commands(edit self, turn: io.Appender) -> List<PotId> {
  if turn.change is :other { fail turn.file.error(:changed) }

  var ids = List<PotId>()
  @place.read_on(turn.file, turn.size, entry => {
    if entry.event is not :withdrawn(_) | :rushed(_) { fail turn.file.error(:changed) }
    @works.apply(entry.event) catch _ { return false }
    if entry.event is :withdrawn(withdrawn) { ids.push(withdrawn.pot) }
    true
  })

  ids
}
