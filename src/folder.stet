// The kiln's folder, through which the drying room and the other commands reach the worker.
import error
import file_details
import io
import json
import ./kiln { Kiln }
import ./pots { Pot, PotId }

// A ticket is one line, and a stray video mustn't use up the worker's memory.
const max_ticket_bytes = 1 << 20

// This leaves room for a number within the 255 bytes of a file's name.
const max_stem_bytes = 240

pub data Folder { top: Path }

pub fn Folder.journal(self) -> Path { "{@top}/journal" }
pub fn Folder.worker_lock(self) -> Path { "{@top}/worker.lock" }
pub fn Folder.gate(self) -> Path { "{@top}/" }  // Locking the folder itself makes no file.
fn Folder.inbox(self) -> Path { "{@top}/inbox" }
fn Folder.rejected(self) -> Path { "{@top}/rejected" }
fn Folder.settings(self) -> Path { "{@top}/kiln.json" }
fn Folder.drain_request(self) -> Path { "{@top}/drain" }

pub fn Folder.read_kiln(self) -> Kiln {
  json.decode_strict<Kiln>(io.read(@settings())) catch json.Error(e) {
    fail error.other("kiln.json: {e}")
  }
}

pub fn ticket_name(id: PotId) -> Text { "{id}.json" }

pub fn Folder.add_ticket(self, pot: Pot) {
  io.make_folders(@inbox())
  io.save_new("{@inbox()}/{ticket_name(pot.id)}", json.encode(pot))
}

// Returns the tickets in the inbox, oldest first.
pub fn Folder.tickets(self) -> List<io.Entry> {
  entries = io.list(@inbox()) catch io.Error { reason: :missing, .. } {
    io.make_folders(@inbox())
    return []
  }

  entries
    .filter(entry => entry.stat.kind is not :folder and entry.name.ends_with(".json"))
    .sorted_by(entry => entry.stat.modified)
}

// A ticket may be withdrawn after it's listed, and a newer one may take its name.
pub fn Folder.still_has(self, ticket: io.Entry) -> Bool {
  io.stat_no_follow("{@inbox()}/{ticket.name}") == ticket.stat
}

// Only reads a plain file, so it follows no link and waits on no pipe.
pub fn Folder.read_ticket(self, name: Str) -> Pot {
  json.decode<Pot>(io.Folder.open_to_read(@inbox()).read(name, max_bytes: max_ticket_bytes))
}

// Whether a ticket that couldn't be read may yet be good.
pub fn is_trouble(failure: io.Error) -> Bool {
  failure.reason is not :too_large | :link | :not_file
}

// Returns the names of a pot's tickets. One that's malformed only has its name to go by.
pub fn Folder.tickets_for(self, id: PotId) -> List<Text> {
  if not io.exists(@inbox()) { return [] }

  @tickets().map(ticket => ticket.name).filter(name => {
    pot = @read_ticket(name) catch e {
      if e is io.Error(failure) and is_trouble(failure) { fail failure }
      return name == ticket_name(id)
    }

    pot.id == id
  })
}

// Removes these tickets, and makes sure of any removal that a killed program didn't sync.
pub fn Folder.discard_tickets(self, names: [Text]) {
  for name in names { io.Folder.open_to_edit(@inbox()).remove(name) }
  @sync_inbox()
}

pub fn Folder.sync_inbox(self) { io.sync(@inbox()) }

pub fn Folder.remove_ticket(self, name: Str) { io.remove("{@inbox()}/{name}") }

// Keeps the ticket in rejected/, with a number after its name if an earlier one has that name.
pub fn Folder.reject_ticket(self, name: Str) {
  io.make_folders(@rejected())
  var kept_as = "{name}", number = 1
  while file_details.metadata("{@rejected()}/{kept_as}", follow: false) is not none {
    number += 1
    kept_as = "{name.first_bytes(max_stem_bytes)}.{number}"
  }

  io.rename_new("{@inbox()}/{name}", "{@rejected()}/{kept_as}")
}

// The request is a file, so that a drain goes on after a restart.
pub fn Folder.request_drain(self) {
  // In a mistyped folder, a request would seem to work and drain nothing.
  if not io.exists(@settings()) { fail io.error(@settings(), :missing) }
  io.save(@drain_request(), "")
}

pub fn Folder.is_drain_requested(self) -> Bool { io.exists(@drain_request()) }
pub fn Folder.clear_drain_request(self) { io.remove(@drain_request()) }
