// Moves the drying room's tickets from the inbox into the journal. Trouble with the inbox is only
// logged, because the pots that are in the fire still have to be pushed through.
import clock
import io
import ./folder { Folder, is_trouble }
import ./journal { Journal }
import ./pots { Pot, PotId }

const listing_interval = 1s
const pause_after_trouble = 30s
const longest_batch = 250ms  // On a slow disk, a full batch would keep a command from its turn.

pub type Intake {
  folder: Folder,
  unread: Deque<io.Entry> = Deque(),
  next_listing: MonotonicTime = MonotonicTime.distant_past(),
  has_synced_inbox: Bool = false,
}

pub fn Intake.new(folder: Folder) -> Intake { Intake { folder } }

pub fn Intake.has_backlog(self) -> Bool { not @unread.is_empty() }

// Deals with at most `max_tickets`, and returns the new pots.
pub fn Intake.admit(edit self, edit journal: Journal, max_tickets: Size) -> List<PotId> {
  claim if succeeds { Journal.record never failed }

  if not @has_backlog() and Clock.monotonic() >= @next_listing { @list_tickets() }

  began = Clock.monotonic()
  var arrived = List<PotId>()
  for _ in 0..max_tickets {
    if clock.since(began) > longest_batch { break }
    ticket = @unread.pop_front() else break
    pot = @read(ticket) else continue

    // A ticket is removed after its pot is recorded, so a crash may repeat one but can't lose it.
    is_repeat = journal.works.waiting.get(pot.id)?.pot == pot
    if not journal.works.knows(pot.id) {
      journal.record(:arrived(pot))
      arrived.push(pot.id)
    } else if not is_repeat {
      @reject(ticket.name, "there has already been a pot {pot.id}")
      continue
    }

    @remove(ticket.name, pot, journal)
  }

  arrived
}

// Removes the ticket of a pot that the journal has.
fn Intake.remove(edit self, name: Str, pot: Pot, journal: Journal) {
  proved require journal.works.waiting.get(pot.id)?.pot == pot

  @folder.remove_ticket(name) catch e { @report_trouble(e) }
}

fn Intake.list_tickets(edit self) {
  @next_listing = Clock.monotonic() + listing_interval
  tickets = @folder.tickets() catch e { return @report_trouble(e) }
  for ticket in take tickets { @unread.push_back(ticket) }

  // The last run may have been killed as it removed a ticket, which a power cut would bring back.
  if not @has_synced_inbox {
    @folder.sync_inbox() catch e { return @report_trouble(e) }
    @has_synced_inbox = true
  }
}

// Returns none if the ticket is gone, or after rejecting it or saying what went wrong.
fn Intake.read(edit self, ticket: io.Entry) -> Pot? {
  (if @folder.still_has(ticket) { @folder.read_ticket(ticket.name) } else { none }) catch e {
    if e is io.Error(failure) and is_trouble(failure) {
      @report_trouble(failure)
    } else {
      @reject(ticket.name, "{e}")
    }

    none
  }
}

fn Intake.reject(edit self, name: Str, why: LogLine) {
  Log.line("ticket {name} is rejected: {why}")
  @folder.reject_ticket(name) catch e { @report_trouble(e) }
}

fn Intake.report_trouble(edit self, failure: io.Error) {
  Log.line("trouble with the inbox, which will be tried again: {failure}")
  @next_listing = Clock.monotonic() + pause_after_trouble
}
