// Making sure that what a turn goes by is on the disk.
//
// What a failed sync has lost still reads back until the power fails, and the next turn can't tell.
// So a line only counts once it has its newline, which is written after the rest is safe. That
// leaves just the last newline in doubt, and a turn writes it again before it goes by that line.
part of journal

// This stands for the rule that no crash forgets what a command has reported or the worker has
// acted on. That may be a line which another program wrote, so a turn syncs what it has read.
pub spec fn has_secured_what_it_read() -> Bool { io.File.sync returned _ }

// What another program may have left unsynced, if it was killed or its sync failed.
type Doubt =
  | nothing
  | last_newline(end: Size)
  | dropped_line  // A torn line that was cut off may come back, and mix with the next.

// The journal as the worker left it at the end of a turn.
data LastSeen { place: Place, modified: system.FileTime }

// `place` is where the entries end now.
fn LastSeen.doubt(self, file: io.File, place: Place) -> Doubt {
  if place != @place { return :last_newline(place.end) }

  // If a line was torn and then dropped, the file's date is the only sign of it.
  if file.stat().modified != @modified { :dropped_line } else { :nothing }
}

// Settles the doubt, and returns the turn, which may then go by what it has read.
fn secure(
  folder: Folder,
  take _gate: io.Lock,
  take turn: io.Appender,
  doubt: Doubt,
  patience: Duration,
) -> io.Appender {
  claim if succeeds and doubt is not :nothing { has_secured_what_it_read() }

  match doubt {
    :nothing => {}
    :last_newline(end) => return rewrite_newline(folder, turn, end, patience)
    :dropped_line => turn.file.sync()
  }

  turn
}

// An Appender only adds, so the turn is broken off for this. The caller has the gate, which keeps
// everyone else out.
fn rewrite_newline(
  folder: Folder,
  take turn: io.Appender,
  end: Size,
  patience: Duration,
) -> io.Appender {
  file = io.open_to_write(folder.journal(), create: false)
  bookmark = turn.into_bookmark() else fail file.error(:changed)
  if end > 0 { file.write_at(end - 1, "\n") }
  file.sync()

  resumed = io.open_appender(folder.journal(), bookmark, patience)
  if resumed.change is not :same { fail file.error(:changed) }
  resumed
}

fn Journal.drop_torn_end(edit self) {
  if edit @turn is some(turn) and turn.size > @place.end {
    dropped = (turn.size - @place.end).with_noun("byte", "bytes")
    Log.line("dropping the journal's last {system.unquoted_line(dropped)}, which can't be read")
    turn.cut_to(@place.end)

    // Or a power cut could mix the dropped line with the next, which would look like damage.
    turn.sync()
  }
}
