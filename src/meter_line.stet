// The checks that are due, and whose turn it is at the meter. Failed ones wait with the crew.
import ./works { Check, Works }

pub type MeterLine {
  checks: Deque<Check> = Deque(),
  first_checks: Set<Int> = Set(),  // the arrival of each pot whose first check is in `checks`
}

pub fn MeterLine.new() -> MeterLine { MeterLine {} }

pub fn MeterLine.add_first_check(edit self, check: Check) {
  @checks.push_back(check)
  @first_checks.add(check.arrival)
}

pub fn MeterLine.add_recheck(edit self, check: Check) { @checks.push_back(check) }

// Returns the first check of the pot that was rushed first, among those that still wait for one.
pub fn MeterLine.first_rushed(self, works: Works) -> Check? {
  for id in works.rushed {
    if @first_checks.has(works.waiting[id].arrival) { return works.check_for(id) }
  }

  none
}

// Removes one check, and returns it unless its pot has left the line.
pub fn MeterLine.take_next(edit self, works: Works) -> Check? {
  check = if @first_rushed(works) is some(rushed) {
    @checks.retain(each => each.arrival != rushed.arrival)
    rushed
  } else {
    @checks.pop_front() else panic("the crew has one turn for each check")
  }

  _ = @first_checks.swap_remove(check.arrival)
  if works.wants(check) { check } else { none }
}
