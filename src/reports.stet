// What the journal says, for people. These take no lock, so they work beside a running worker.
import io
import time { format_duration }
import ./cars
import ./journal { Entry }
import ./plan { PlannedPush }
import ./pots { Pot, PotId }
import ./tunnel { Tunnel }
import ./works { Works }

pub fn status(works: Works) -> List<Text> {
  tunnel = works.tunnel
  var lines = List<Text>()
  if tunnel.open_order() is some(order) {
    lines.push("push {order.number} is under way: {listed(order.pots, "empty")}")
  }

  for position, car in tunnel.train {
    need = if car.is_empty() {
      ""
    } else {
      " (needs {format_duration(tunnel.required_time(position))})"
    }

    lines.push("{place(tunnel, position)}: {listed(car.ids(), "empty")}{need}")
  }

  var ready = List<PotId>(), damp = List<PotId>(), unchecked = List<PotId>()
  var misfits = List<PotId>()
  for id, waiting in works.waiting {
    if cars.is_ready(tunnel.kiln, waiting.pot, waiting.moisture) {
      ready.push(id)
    } else if tunnel.kiln.misfit(waiting.pot) is not none {
      misfits.push(id)
    } else if waiting.moisture is none {
      unchecked.push(id)
    } else {
      damp.push(id)
    }
  }

  on_cars = tunnel.train.sum(car => car.load.size) + (tunnel.entering?.load.size else 0)
  if not works.rushed.is_empty() { lines.push("rushed: {works.rushed.keys().join(" ")}") }
  lines.push("ready: {listed(ready, "none")}")
  lines.push("too damp: {listed(damp, "none")}")
  lines.push("to be checked: {listed(unchecked, "none")}")
  if not misfits.is_empty() { lines.push("doesn't fit: {misfits.join(" ")}") }
  lines.push("fired: {works.loaded.size - on_cars}")
  lines
}

pub fn plan(pushes: [PlannedPush]) -> List<Text> {
  if pushes.is_empty() { return ["nothing to push"] }

  pushes.map(push => {
    loads = "in {listed(push.entering, "none")}; out {listed(push.leaving, "none")}"
    "push {push.number} after {format_duration(push.after)}: {loads}"
  })
}

fn listed(ids: [PotId], if_none: Str) -> Text {
  if ids.is_empty() { if_none } else { ids.join(" ") }
}

fn place(tunnel: Tunnel, position: Int) -> Text {
  "position {position + 1}, {tunnel.zones[position].name}"
}

// Returns a line for each thing that has happened to a pot, and so none for an unknown pot.
pub fn history(file: io.File, id: PotId) -> List<Text> {
  var story = Story { id }
  _ = journal.replay(file, (entry, works) => story.follow(entry, works.tunnel))
  story.lines
}

// A car has the number of the push that took it in. `car` is set while the pot is on one.
type Story { id: PotId, pot: Pot? = none, car: Int? = none, lines: List<Text> = [] }

fn Story.follow(edit self, entry: Entry, tunnel: Tunnel) {
  match entry.event {
    :started(_) => if @car is not none { @tell(entry, "the worker was restarted") }
    :arrived(pot) => if pot.id == @id {
      @pot = pot
      weight = pot.weight_kg.text().without_trailing_zeros()
      @tell(entry, "arrived: {weight} kg, {pot.floor_cm2} cm2, wall {pot.wall_mm} mm")
    }
    :turned_away(away) => if away.pot == @id { @tell(entry, "turned away: {away.reason.text}") }
    :withdrawn(withdrawn) => if withdrawn.pot == @id { @tell(entry, "withdrawn") }
    :rushed(rushed) => if rushed.pot == @id { @tell(entry, "rushed") }
    :checked(reading) => if reading.pot == @id {
      verdict = if tunnel.kiln.passes(reading.moisture_percent) { "passed" } else { "too damp" }
      @tell(entry, "moisture {reading.moisture_percent}%: {verdict}")
    }
    :push_ordered(push) => if push.pots.has(@id) {
      @car = tunnel.pushes + 1
      @tell(entry, "assigned to car {tunnel.pushes + 1}")
    } else if @car is not none {
      @tell(entry, "  released after {format_duration(push.stood_seconds.round_down(1ms))}")
    }
    :pushed => if @car is some(car) { @move_to(tunnel.pushes - car, entry, tunnel) }
  }
}

fn Story.move_to(edit self, position: Int, entry: Entry, tunnel: Tunnel) {
  zone = tunnel.zones.get(position) else {
    @car = none
    return @tell(entry, "fired")
  }

  pot = @pot else panic("a pot arrives before it's loaded")
  band = tunnel.kiln.band(pot) else panic("a loaded pot has a band")
  @tell(entry, "{place(tunnel, position)}: needs {format_duration(zone.seconds[band])}")
}

fn Story.tell(edit self, entry: Entry, what: Str) {
  (to_the_second, _) = time.format_ms(entry.at).cut('.')
  @lines.push("{to_the_second}Z {what}")
}
