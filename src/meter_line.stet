// Whose turn it is at the meter. A check is here from when it's asked for until it has a reading.
//
// First checks and rechecks stand in one line, and failed checks in another. Each line may have
// only `checks_at_once` turns, waiting or under way, and the meter serves the turns in order. So
// however many pots go missing, they can't hold up the rest.
import ./crew { checks_at_once, pause_after_failure }
import ./works { Check, Works }

data LaterCheck { check: Check, due: MonotonicTime }

// The main line's turns name no pot, since one may be rushed or withdrawn while they wait.
type Turn = main_line | retry(Check)

pub type MeterLine {
  drying: Deque<LaterCheck> = Deque(),
  main_line: Deque<Check> = Deque(),
  first_checks: Set<Int> = Set(),  // the arrival of each pot whose first check is in `main_line`
  failed: Deque<LaterCheck> = Deque(),
  spare_retry_turns: Deque<MonotonicTime>,  // when each may be used, soonest first
  waiting_turns: Deque<Turn> = Deque(),
  calls: Map<Check, Turn> = Map(),  // those that are under way
}

pub fn MeterLine.new() -> MeterLine {
  var line = MeterLine { spare_retry_turns: Deque() }
  for _ in 0..checks_at_once { line.free_retry_turn() }
  line
}

pub fn MeterLine.add_first_check(edit self, check: Check) {
  @main_line.push_back(check)
  @first_checks.add(check.arrival)
}

pub fn MeterLine.add_recheck(edit self, check: Check, due: MonotonicTime) {
  @drying.push_back(LaterCheck { check, due })
}

// Damp pots only come back into line by this call, which the worker leaves out during a drain.
pub fn MeterLine.release_rechecks(edit self, now: MonotonicTime) {
  while @drying.first() is some(next) and next.due <= now {
    @main_line.push_back(next.check)
    _ = @drying.pop_front()
  }
}

// Returns a check to send to the meter, if the meter has room and it's some pot's turn.
pub fn MeterLine.begin_call(edit self, works: Works, now: MonotonicTime) -> Check? {
  loop {
    @give_out_turns(now)
    if @calls.size >= checks_at_once { return none }

    turn = try @waiting_turns.pop_front()
    if @use_turn(turn, works) is some(check) {
      @calls[check] = turn
      return check
    }
  }
}

pub fn MeterLine.end_call(edit self, check: Check) {
  if @calls.swap_remove(check) is some(:retry(_)) { @free_retry_turn() }
}

pub fn MeterLine.end_failed_call(edit self, check: Check, failed_at: MonotonicTime) {
  due = failed_at + pause_after_failure
  @failed.push_back(LaterCheck { check, due })

  // Without this pause, a meter that's down would be called for every pot, every few seconds.
  if @calls.swap_remove(check) is some(:retry(_)) { @spare_retry_turns.push_back(due) }
}

// Returns when a failed check next gets a turn, unless that waits on a call that's under way.
pub fn MeterLine.next_retry(self) -> MonotonicTime? {
  max((try @failed.first()).due, try @spare_retry_turns.first())
}

fn MeterLine.give_out_turns(edit self, now: MonotonicTime) {
  while @next_retry() is some(due) and due <= now and @failed.pop_front() is some(retry) {
    _ = @spare_retry_turns.pop_front()
    @waiting_turns.push_back(:retry(retry.check))
  }

  waiting = @waiting_turns.count(turn => turn is :main_line)
  under_way = @calls.count((_, turn) => turn is :main_line)
  for _ in waiting..min(@main_line.size, checks_at_once - under_way) {
    @waiting_turns.push_back(:main_line)
  }
}

// Returns none if the turn's pot has left the line, or if a retry gives way to a rushed pot.
fn MeterLine.use_turn(edit self, turn: Turn, works: Works) -> Check? {
  match turn {
    :main_line => {
      check = @leave_main_line(works)
      if works.wants(check) { return check }
    }
    :retry(check) if not works.wants(check) => @free_retry_turn()
    :retry(_) if @first_rushed(works) is not none => @waiting_turns.push_back(turn)
    :retry(check) => return check
  }

  none
}

fn MeterLine.leave_main_line(edit self, works: Works) -> Check {
  check = if @first_rushed(works) is some(rushed) {
    @main_line.retain(each => each.arrival != rushed.arrival)
    rushed
  } else {
    @main_line.pop_front() else panic("the main line has a check for each of its waiting turns")
  }

  _ = @first_checks.swap_remove(check.arrival)
  check
}

// Returns the first check of the pot that was rushed first, among those that still wait for one.
fn MeterLine.first_rushed(self, works: Works) -> Check? {
  for id in works.rushed {
    if @first_checks.has(works.waiting[id].arrival) { return works.check_for(id) }
  }

  none
}

fn MeterLine.free_retry_turn(edit self) {
  @spare_retry_turns.push_front(MonotonicTime.distant_past())
}
