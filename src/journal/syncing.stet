// Making sure that what a turn goes by is on the disk.
//
// What a failed sync has lost still reads back until the power fails, and the next turn can't tell.
// So a line only counts once it has its newline, which is written after the rest is safe. That
// leaves just the last newline in doubt, and a turn writes it again before it goes by that line.
part of journal

// Writes the last newline again and syncs it, since its writer may have been killed or have failed.
// An Appender only adds, so the turn is broken off for this, and the gate keeps everyone else out.
fn secure_last_line(
  folder: Folder,
  take _gate: io.Lock,
  take turn: io.Appender,
  place: Place,
  patience: Duration,
) -> io.Appender {
  claim if succeeds { io.File.sync returned _ }

  file = io.open_to_write(folder.journal(), create: false)
  bookmark = turn.into_bookmark() else fail file.error(:changed)
  if place.end > 0 { file.write_at(place.end - 1, "\n") }
  file.sync()

  resumed = io.open_appender(folder.journal(), bookmark, patience)
  if resumed.change is not :same { fail file.error(:changed) }
  resumed
}

fn Journal.drop_torn_end(edit self) {
  if edit @turn is some(turn) and turn.size > @place.end {
    dropped = (turn.size - @place.end).with_noun("byte", "bytes")
    Log.line("dropping the journal's last {system.unquoted_line(dropped)}, which can't be read")
    turn.cut_to(@place.end)

    // Or a power cut could mix the dropped line with the next, which would look like damage.
    turn.sync()
  }
}
