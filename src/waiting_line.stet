// The commands that change the waiting line. Each looks and acts in one turn at the journal, so its
// answer is true whatever the worker is doing.
import error
import ./folder { Folder, ticket_name }
import ./journal { Journal, has_secured_what_it_read }
import ./pots { Pot, PotId }
import ./works { Rushed, Withdrawn, Works }

// A withdrawal or a rush waits for a turn twice, and has to answer within five seconds.
const patience = 2s

// Leaves a ticket for a new pot, and does nothing for an exact repeat of a waiting one.
pub fn add(folder: Folder, pot: Pot) {
  kiln = folder.read_kiln()
  turn = journal.visit(folder, forever)
  if turn is :journal(journal) {
    if journal.works.waiting.get(pot.id)?.pot == pot { return }
    if journal.works.knows(pot.id) { fail error.other("the id {pot.id} is already used") }
  }

  if kiln.misfit(pot) is some(misfit) {
    fail error.other("pot {pot.id} can't be fired: {misfit.text}")
  }

  folder.add_ticket(pot)
}

// Takes out a waiting pot or an unread one, with every ticket that could bring it back.
pub fn withdraw(folder: Folder, id: PotId) {
  // The tickets go first, since a crash in between would leave one to be taken for a new pot.
  claim before Journal.record(_, _) { Folder.discard_tickets returned _ }
  claim if succeeds {
    Folder.discard_tickets returned _ and Journal.record never failed
  }

  var turn = journal.visit(folder, patience)
  if edit turn is :journal(journal) {
    refuse_if_loaded(journal.works, id)
    if journal.works.waiting.has(id) {
      folder.discard_tickets(folder.tickets_for(id))
      return journal.record(:withdrawn(Withdrawn { pot: id }))
    }
  }

  names = folder.tickets_for(id)
  if not names.has(ticket_name(id)) { fail not_waiting(id) }

  // The one with the pot's name goes last, so that a withdrawal that's cut short can be repeated.
  folder.discard_tickets(names.sorted_by(name => name == ticket_name(id)))
}

// Puts a waiting pot ahead of the unrushed ones, and does nothing if it's rushed already.
pub fn rush(folder: Folder, id: PotId) {
  claim before Journal.record(_, event) { event is :rushed(rushed) and rushed.pot == id }

  // No crash forgets a rush that exited 0, whether this call recorded it or found it in the
  // journal.
  claim if succeeds { has_secured_what_it_read() and Journal.record never failed }

  var turn = journal.visit(folder, patience)
  :journal(journal) = edit turn else fail not_waiting(id)
  refuse_if_loaded(journal.works, id)
  if not journal.works.waiting.has(id) { fail not_waiting(id) }

  // The visit has made sure that an earlier rush is on the disk, even if its command failed.
  if not journal.works.rushed.has(id) { journal.record(:rushed(Rushed { pot: id })) }
}

fn refuse_if_loaded(works: Works, id: PotId) {
  if works.tunnel.carries(id) { fail error.other("pot {id} is on a car") }
  if works.loaded.has(id) { fail error.other("pot {id} is fired") }
}

fn not_waiting(id: PotId) -> error.Error { error.other("pot {id} is not waiting") }
