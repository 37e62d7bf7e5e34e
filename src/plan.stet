// The pushes that are to come. They're played out on a copy of the works, with the worker's own
// choice of cars and its own events.
import ./pots { PotId }
import ./works { PushOrdered, Works }

// `after` is the sum of the stays that the train needs before this push.
pub data PlannedPush { number: Int, after: Duration, entering: List<PotId>, leaving: List<PotId> }

// Returns the worker's coming pushes, if no pot arrives or is checked, rushed or withdrawn.
pub fn pushes(take works: Works, is_draining: Bool) -> List<PlannedPush> {
  claim succeeds  // The rules allow every push that's planned.

  var planned = List<PlannedPush>(), after = 0s
  while not works.tunnel.is_empty() or (not is_draining and works.has_ready_pot()) {
    if works.tunnel.entering is none {
      pots: List<PotId> = if is_draining { [] } else { works.next_load() }
      stay = works.tunnel.pace()
      works.apply(:push_ordered(PushOrdered { pots, stood_seconds: stay }))
      after += stay
    }

    order = works.tunnel.open_order() else panic("a push has been ordered")
    last = works.tunnel.train.last() else panic("a tunnel has a position")
    planned.push(PlannedPush {
      number: order.number,
      after,
      entering: order.pots,
      leaving: last.ids(),
    })

    works.apply(:pushed)
  }

  planned
}
