// kiln-feeder COMMAND FOLDER
//
// Loads pots onto kiln cars and pushes them through a tunnel kiln. README.md has the details.
import cli
import error
import io
import ./folder { Folder }
import ./pots { Positive, Pot, PotId, Weight }

// Feeds a tunnel kiln. FOLDER holds its kiln.json, its inbox and its journal.
data Options { command: Command }

type Command =
  | add(folder: cli.File, pot: PotId, Sizes)  // announce a pot from the drying room

data Sizes {
  weight_kg: Weight,    // what the pot weighs
  floor_cm2: Positive,  // the floor that it takes up, with the gap around it
  wall_mm: Positive,    // its wall, at the thickest
}

Options is cli.Cli { command as "COMMAND" }
Sizes is cli.Cli

fn add(folder: Folder, id: PotId, sizes: Sizes) {
  Sizes { weight_kg, floor_cm2, wall_mm } = sizes
  pot = Pot { id, weight_kg, floor_cm2, wall_mm }
  if folder.read_kiln().misfit(pot) is some(misfit) {
    fail error.other("pot {id} can't be fired: {misfit.text}")
  }

  folder.add_ticket(pot)
}

fn carry_out(command: Command) {
  match command {
    :add(top, id, sizes) => add(Folder { top: top.path() }, id, sizes)
  }
}

fn main() -> u8 {
  options = cli.read<Options>("kiln-feeder") catch e { return cli.report(e) }
  carry_out(options.command) catch e { return io.report(1, "kiln-feeder: {e}") }
  0
}
