// The record of everything that has happened, which is also the worker's only saved state.
part journal/damage, journal/lines, journal/reading, journal/syncing, journal/turns

import crc
import error
import io
import json { Json }
import streams
import system
import tasks
import ./folder { Folder }
import ./kiln { Kiln }
import ./pots { PotId }
import ./works { Event, Works }

pub data Entry { at: Moment, event: Event }

pub Entry is Json { is_saved = true }

pub unique type Journal {
  folder: Folder,
  worker_lock: io.Lock? = none,
  turn: io.Appender?,  // only none inside `let_others_in`
  place: Place,
  pub readonly works: Works,
}

// Opens the journal for the worker, and begins its turn. `kiln` is only used if the journal is new.
pub fn Journal.open(folder: Folder, kiln: Kiln) -> Journal {
  // The worker acts on no line that a power cut could still take away.
  claim if succeeds { has_secured_what_it_read() }

  worker_lock = io.lock(folder.worker_lock(), 0s) catch io.Error { reason: :busy, .. } {
    fail error.other("another worker is feeding this kiln")
  }

  (turn, replayed) = read_and_begin_turn(folder, forever)
  Journal {
    folder,
    worker_lock,
    turn,
    place: replayed.place,
    works: take replayed.works else Works(kiln),
  }
}

// Checks an event against the rules, and returns once it's safely on the disk. After a failure,
// `works` may be ahead of the file, so the worker has to stop.
pub fn Journal.record(edit self, event: Event) {
  // Old journals turned pots away, so `Works.apply` can't refuse that.
  proved require event is not :turned_away(_)

  // A pot that has arrived only leaves the line on a car, or by being withdrawn.
  claim every id, was in old @works.waiting {
    @works.waiting.get(id)?.pot == was.pot
      or (@works.tunnel.entering is some(car) and car.load.any(item => item.pot == was.pot))
      or (event is :withdrawn(withdrawn) and withdrawn.pot == id)
  }

  claim before io.Appender.add(_, _) { Works.apply returned _ }

  // Nothing is added, not even the newline, until what came before it is synced.
  claim before io.Appender.add(_, _) {
    after io.Appender.add(_, _) returned _ { io.Appender.sync returned _ }
  }

  claim if succeeds {
    io.Appender.add returned _
      and after io.Appender.add(_, _) returned _ { io.Appender.sync returned _ }
  }

  @works.apply(event) catch e { panic("the worker tried to break a rule: {e}") }
  @drop_torn_end()
  edit turn = @turn else panic("an event is recorded in a turn")
  turn.add(line_at(turn.size, Entry { at: Clock.now(), event }))
  turn.sync()
  turn.add("\n")
  turn.sync()
  @place = Place { lines: @place.lines + 1, end: turn.size }
}
