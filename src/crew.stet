// The tasks that wait on the meter and the pusher, so that the worker never has to. They take
// their jobs from queues, keep trying until they have an answer, and send it back as news.
import queue { Queue, Request, Response }
import semaphore { Semaphore }
import system
import tasks
import ./meter { Meter }
import ./pots { Percent }
import ./pusher { Push, Pusher }
import ./tunnel { Order }
import ./works { Check }

const checks_at_once = 4
const pause_after_failure = 5s
const pause_while_moving = 1s
const verdict_given = tasks.Notify.new()

// A task that has a turn at the meter asks what to do with it. Only the worker knows which pots are
// waiting or rushed by then.
pub type News =
  | turn_is_free           // This is answered by `give_pick`.
  | about_to_retry(Check)  // This is answered by `give_verdict`.
  | measured(Check, Percent)
  | pushed(confirmed_at: MonotonicTime)
  | out_of_step(latest: Int)
  | latest_push(Push)

pub type Verdict = go_ahead | give_way | give_up

// The pusher's jobs are done one at a time, so its news comes in the order of the jobs.
pub type PusherJob = push(Order) | ask_for_latest

pub data Retry { check: Check, due: MonotonicTime }

pub shared port Crew = Queues {
  handle_turn,
  handle_pick,
  handle_retry,
  handle_pusher_job,
  handle_answer,
  put_verdict,
  take_verdict,
}

shared port MeterTurns = Semaphore

pub unique type Queues {
  turns: Queue<()>,  // one for each check that's due
  picks: Queue<Check?>,
  retries: Queue<Retry>,
  pusher_jobs: Queue<PusherJob>,
  answers: Queue<News>,
  verdicts: Map<Check, Verdict> = Map(),
}

// The queues need no limit, since a check is in at most one of them at a time. So a `put` never
// waits, and only fails when the worker is stopping.
pub fn Queues.new() -> Queues {
  Queues {
    turns: Queue<()>.new(system.no_limit),
    picks: Queue<Check?>.new(system.no_limit),
    retries: Queue<Retry>.new(system.no_limit),
    pusher_jobs: Queue<PusherJob>.new(system.no_limit),
    answers: Queue<News>.new(system.no_limit),
  }
}

fn Queues.handle_turn(edit self, take request: Request<()>) -> Response<()> {
  @turns.handle(request)
}

fn Queues.handle_pick(edit self, take request: Request<Check?>) -> Response<Check?> {
  @picks.handle(request)
}

fn Queues.handle_retry(edit self, take request: Request<Retry>) -> Response<Retry> {
  @retries.handle(request)
}

fn Queues.handle_pusher_job(edit self, take request: Request<PusherJob>) -> Response<PusherJob> {
  @pusher_jobs.handle(request)
}

fn Queues.handle_answer(edit self, take request: Request<News>) -> Response<News> {
  @answers.handle(request)
}

fn Queues.put_verdict(edit self, check: Check, verdict: Verdict) {
  @verdicts[check] = verdict
  verdict_given.wake_all()
}

fn Queues.take_verdict(edit self, check: Check) -> Verdict? { @verdicts.swap_remove(check) }

fn turns(take request: Request<()>) -> Response<()> { Crew.handle_turn(request) }
fn picks(take request: Request<Check?>) -> Response<Check?> { Crew.handle_pick(request) }
fn retries(take request: Request<Retry>) -> Response<Retry> { Crew.handle_retry(request) }

fn pusher_jobs(take request: Request<PusherJob>) -> Response<PusherJob> {
  Crew.handle_pusher_job(request)
}

fn answers(take request: Request<News>) -> Response<News> { Crew.handle_answer(request) }

pub fn request_turn() { _ = queue.put(turns, ()) }
pub fn give_pick(check: Check?) { _ = queue.put(picks, check) }
pub fn give_verdict(check: Check, verdict: Verdict) { Crew.put_verdict(check, verdict) }
pub fn request_push(order: Order) { _ = queue.put(pusher_jobs, :push(order)) }
pub fn request_latest_push() { _ = queue.put(pusher_jobs, :ask_for_latest) }

// Waits up to `patience` for news, and returns at most `max_items` of it.
pub fn news(patience: Duration, max_items: Size) -> List<News> {
  :ok(items) = tasks.limit_waits(patience, () => queue.pop_many(answers, max_items)) else return []
  items
}

// Runs until it's canceled. Failed checks have a queue and tasks of their own, which take turns at
// the meter with the others. So however many pots go missing, they can't hold up the rest.
pub fn run(meter: Meter, pusher: Pusher) {
  with MeterTurns = Semaphore.new(checks_at_once) {
    _ = tasks.all(
      () => tasks.each_index(checks_at_once, _ => check_pots(meter)),
      () => tasks.each_index(checks_at_once, _ => retry_checks(meter)),
      () => work_pusher(pusher),
    )
  }
}

fn check_pots(meter: Meter) {
  while queue.pop(turns) is :ok(_) {
    semaphore.with_permit(MeterTurns, () => {
      _ = queue.put(answers, :turn_is_free)
      if queue.pop(picks) is :ok(some(check)) { _ = try_check(meter, check) }
    }) catch _ {
      return
    }
  }
}

fn retry_checks(meter: Meter) {
  while queue.pop(retries) is :ok(retry) {
    if tasks.sleep(retry.due - Clock.monotonic()) is not :woke { return }

    // Without this pause, a meter that's down would be called for every pot, every few seconds.
    if not try_again(meter, retry.check) and tasks.sleep(pause_after_failure) is not :woke {
      return
    }
  }
}

// Returns false if the meter fails. To give way, it passes its turn on and waits for another.
fn try_again(meter: Meter, check: Check) -> Bool {
  loop {
    outcome: Bool? = semaphore.with_permit(MeterTurns, () => {
      _ = queue.put(answers, :about_to_retry(check))
      :ok(verdict) = verdict_given.wait_for_item(() => Crew.take_verdict(check)) else return true
      match verdict {
        :go_ahead => try_check(meter, check)
        :give_way => none
        :give_up => true
      }
    }) catch _ {
      return false
    }

    if outcome is some(is_done) { return is_done }
  }
}

// Queues a retry and returns false if the meter fails.
fn try_check(meter: Meter, check: Check) -> Bool {
  percent = meter.measure(check.pot) catch e {
    if tasks.is_canceled() { return false }
    Log.line("pot {check.pot} couldn't be checked: {e}")
    _ = queue.put(retries, Retry { check, due: Clock.monotonic() + pause_after_failure })
    return false
  }

  _ = queue.put(answers, :measured(check, percent))
  true
}

fn work_pusher(pusher: Pusher) {
  while queue.pop(pusher_jobs) is :ok(job) {
    match job {
      :push(order) => see_through(pusher, order)
      :ask_for_latest => ask_for_latest(pusher)
    }
  }
}

fn ask_for_latest(pusher: Pusher) {
  loop {
    latest = pusher.latest() catch e {
      if tasks.is_canceled() { return }
      Log.line("the pusher hasn't named its latest push yet: {e}")
      if tasks.sleep(pause_after_failure) is not :woke { return }
      continue
    }

    _ = queue.put(answers, :latest_push(latest))
    return
  }
}

// An order is never given up, since a call that failed may still have moved the train.
fn see_through(pusher: Pusher, order: Order) {
  loop {
    progress = pusher.send(order) catch e {
      if tasks.is_canceled() { return }
      Log.line("push {order.number} isn't confirmed yet: {e}")
      if tasks.sleep(pause_after_failure) is not :woke { return }
      continue
    }

    match progress {
      :finished => _ = queue.put(answers, :pushed(Clock.monotonic()))
      :out_of_step(latest) => _ = queue.put(answers, :out_of_step(latest))
      :still_moving => if tasks.sleep(pause_while_moving) is :woke { continue }
    }

    return
  }
}
