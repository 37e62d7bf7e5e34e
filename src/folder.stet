// The kiln's folder, through which the drying room and the other commands reach the worker.
import error
import io
import json
import ./kiln { Kiln }
import ./pots { Pot }

// A ticket is one line, and a stray video mustn't use up the worker's memory.
const max_ticket_bytes = 1 << 20

pub data Folder { top: Path }

pub fn Folder.journal(self) -> Path { "{@top}/journal" }
fn Folder.inbox(self) -> Path { "{@top}/inbox" }
fn Folder.settings(self) -> Path { "{@top}/kiln.json" }
fn Folder.drain_request(self) -> Path { "{@top}/drain" }

pub fn Folder.read_kiln(self) -> Kiln {
  json.decode_strict<Kiln>(io.read(@settings())) catch json.Error(e) {
    fail error.other("kiln.json: {e}")
  }
}

pub fn Folder.add_ticket(self, pot: Pot) {
  io.make_folders(@inbox())
  io.save_new("{@inbox()}/{pot.id}.json", json.encode(pot))
}

// Returns the names of the tickets in the inbox, oldest first.
pub fn Folder.tickets(self) -> List<Text> {
  entries = io.list(@inbox()) catch io.Error { reason: :missing, .. } {
    io.make_folders(@inbox())
    return []
  }

  entries
    .filter(entry => entry.stat.kind is :file and entry.name.ends_with(".json"))
    .sorted_by(entry => entry.stat.modified)
    .map(entry => entry.name)
}

pub fn Folder.read_ticket(self, name: Str) -> Pot {
  json.decode<Pot>(io.read("{@inbox()}/{name}", max_bytes: max_ticket_bytes))
}

pub fn Folder.remove_ticket(self, name: Str) { io.remove("{@inbox()}/{name}") }

pub fn Folder.reject_ticket(self, name: Str) {
  io.make_folders("{@top}/rejected")
  io.rename("{@inbox()}/{name}", "{@top}/rejected/{name}")
}

// The request is a file, so that a drain goes on after a restart.
pub fn Folder.request_drain(self) {
  // In a mistyped folder, a request would seem to work and drain nothing.
  if not io.exists(@settings()) { fail io.error(@settings(), :missing) }
  io.save(@drain_request(), "")
}

pub fn Folder.is_drain_requested(self) -> Bool { io.exists(@drain_request()) }
pub fn Folder.clear_drain_request(self) { io.remove(@drain_request()) }
