// kiln-feeder COMMAND FOLDER
//
// Loads pots onto kiln cars and pushes them through a tunnel kiln. README.md has the details.
import cli
import client
import error
import io
import settings
import ./crew
import ./folder { Folder }
import ./intake
import ./journal
import ./meter { Meter }
import ./plan
import ./pots { Positive, Pot, PotId, Weight }
import ./pusher { Pusher }
import ./reports
import ./waiting_line
import ./worker
import ./works { Works }

// The worker has one way to remove a ticket, and one to send an order, and each comes after the
// journal. Only a withdrawal takes a ticket away unrecorded.
claim never uses Folder.remove_ticket except [intake.Intake.remove]
claim never uses Folder.discard_tickets except [waiting_line.withdraw]
claim never uses crew.request_push except [worker.Worker.send_open_order]

// Feeds a tunnel kiln. FOLDER holds its kiln.json, its inbox and its journal.
data Options { command: Command }

type Command =
  | run(folder: cli.File)  // feed the kiln, with the devices at METER_URL and PUSHER_URL
  | add(folder: cli.File, pot: PotId, Sizes)  // announce a pot from the drying room
  | withdraw(folder: cli.File, pot: PotId)  // take a pot out of the waiting line
  | rush(folder: cli.File, pot: PotId)  // put a waiting pot on the next car
  | drain(folder: cli.File)  // tell the worker to empty the tunnel and stop
  | status(folder: cli.File)  // show what's in the tunnel and what's waiting
  | plan(folder: cli.File)  // show every push that's to come
  | history(folder: cli.File, pot: PotId)  // show a pot's firing history

data Sizes {
  weight_kg: Weight,    // what the pot weighs
  floor_cm2: Positive,  // the floor that it takes up, with the gap around it
  wall_mm: Positive,    // its wall, at the thickest
}

Options is cli.Cli { command as "COMMAND" }
Sizes is cli.Cli

fn run(folder: Folder) {
  meter = Meter(settings.url("METER_URL") else fail error.other("METER_URL isn't set"))
  pusher = Pusher(settings.url("PUSHER_URL") else fail error.other("PUSHER_URL isn't set"))

  // The crew logs a failed call itself, and says which pot or push it was for.
  with Http = client.new_pool(quiet: true) { worker.run(folder, meter, pusher) }
}

fn add(folder: Folder, id: PotId, sizes: Sizes) {
  Sizes { weight_kg, floor_cm2, wall_mm } = sizes
  waiting_line.add(folder, Pot { id, weight_kg, floor_cm2, wall_mm })
}

fn withdraw(folder: Folder, id: PotId) {
  waiting_line.withdraw(folder, id)
  Console.print("withdrawn: {id}")
}

fn rush(folder: Folder, id: PotId) {
  waiting_line.rush(folder, id)
  Console.print("rushed: {id}")
}

fn drain(folder: Folder) {
  folder.request_drain()
  Console.print("Drain requested. If no worker is running, it begins when one is started.")
}

fn read_works(folder: Folder) -> Works {
  journal.replay(io.open(folder.journal()), (_, _) => {})
    else fail error.other("the journal is empty")
}

fn status(folder: Folder) {
  works = read_works(folder)
  if folder.is_drain_requested() { Console.print("draining") }
  for line in reports.status(works) { Console.print(line) }
}

fn show_plan(folder: Folder) {
  // This comes first, since a drain may end, and clear its request, while a long journal is read.
  is_draining = folder.is_drain_requested()
  for line in reports.plan(plan.pushes(read_works(folder), is_draining)) { Console.print(line) }
}

fn history(folder: Folder, id: PotId) {
  lines = reports.history(io.open(folder.journal()), id)
  if lines.is_empty() { fail error.other("no pot {id} has arrived") }
  for line in lines { Console.print(line) }
}

fn carry_out(command: Command) {
  match command {
    :run(top) => run(Folder { top: top.path() })
    :add(top, id, sizes) => add(Folder { top: top.path() }, id, sizes)
    :withdraw(top, id) => withdraw(Folder { top: top.path() }, id)
    :rush(top, id) => rush(Folder { top: top.path() }, id)
    :drain(top) => drain(Folder { top: top.path() })
    :status(top) => status(Folder { top: top.path() })
    :plan(top) => show_plan(Folder { top: top.path() })
    :history(top, id) => history(Folder { top: top.path() }, id)
  }
}

fn main() -> u8 {
  options = cli.read<Options>("kiln-feeder") catch e { return cli.report(e) }
  carry_out(options.command) catch e { return io.report(1, "kiln-feeder: {e}") }
  0
}
