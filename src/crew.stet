// The tasks that wait on the meter and the pusher, so that the worker never has to. They take
// their jobs from queues, and send back what happened as news.
import queue { Queue, Request, Response }
import system
import tasks
import ./meter { Meter }
import ./pots { Percent }
import ./pusher { Push, Pusher }
import ./tunnel { Order }
import ./works { Check }

pub const checks_at_once = 4
pub const pause_after_failure = 5s
const pause_while_moving = 1s

pub type News =
  | measured(Check, Percent)
  | check_failed(Check, failed_at: MonotonicTime)
  | pushed(confirmed_at: MonotonicTime)
  | out_of_step(latest: Int)
  | latest_push(Push)

// The pusher's jobs are done one at a time, so its news comes in the order of the jobs.
pub type PusherJob = push(Order) | ask_for_latest

pub shared port Crew = Queues { handle_check, handle_pusher_job, handle_answer }

pub unique type Queues { checks: Queue<Check>, pusher_jobs: Queue<PusherJob>, answers: Queue<News> }

// The queues need no limit, since the worker only has a few jobs out at a time. So a `put` never
// waits, and only fails when the worker is stopping.
pub fn Queues.new() -> Queues {
  Queues {
    checks: Queue<Check>.new(system.no_limit),
    pusher_jobs: Queue<PusherJob>.new(system.no_limit),
    answers: Queue<News>.new(system.no_limit),
  }
}

fn Queues.handle_check(edit self, take request: Request<Check>) -> Response<Check> {
  @checks.handle(request)
}

fn Queues.handle_pusher_job(edit self, take request: Request<PusherJob>) -> Response<PusherJob> {
  @pusher_jobs.handle(request)
}

fn Queues.handle_answer(edit self, take request: Request<News>) -> Response<News> {
  @answers.handle(request)
}

fn checks(take request: Request<Check>) -> Response<Check> { Crew.handle_check(request) }

fn pusher_jobs(take request: Request<PusherJob>) -> Response<PusherJob> {
  Crew.handle_pusher_job(request)
}

fn answers(take request: Request<News>) -> Response<News> { Crew.handle_answer(request) }

pub fn request_check(check: Check) { _ = queue.put(checks, check) }
pub fn request_push(order: Order) { _ = queue.put(pusher_jobs, :push(order)) }
pub fn request_latest_push() { _ = queue.put(pusher_jobs, :ask_for_latest) }

// Waits up to `patience` for news, and returns at most `max_items` of it.
pub fn news(patience: Duration, max_items: Size) -> List<News> {
  :ok(items) = tasks.limit_waits(patience, () => queue.pop_many(answers, max_items)) else return []
  items
}

// Runs until it's canceled.
pub fn run(meter: Meter, pusher: Pusher) {
  _ = tasks.all(
    () => tasks.each_index(checks_at_once, _ => work_meter(meter)),
    () => work_pusher(pusher),
  )
}

// Each check is tried once. The worker's MeterLine decides when a failed one comes again.
fn work_meter(meter: Meter) {
  while queue.pop(checks) is :ok(check) {
    percent = meter.measure(check.pot) catch e {
      if tasks.is_canceled() { return }
      Log.line("pot {check.pot} couldn't be checked: {e}")
      _ = queue.put(answers, :check_failed(check, Clock.monotonic()))
      continue
    }

    _ = queue.put(answers, :measured(check, percent))
  }
}

fn work_pusher(pusher: Pusher) {
  while queue.pop(pusher_jobs) is :ok(job) {
    match job {
      :push(order) => see_through(pusher, order)
      :ask_for_latest => ask_for_latest(pusher)
    }
  }
}

fn ask_for_latest(pusher: Pusher) {
  complaint: LogLine = "the pusher hasn't named its latest push yet"
  latest = keep_trying(complaint, () => pusher.latest()) else return
  _ = queue.put(answers, :latest_push(latest))
}

// An order is never given up, since a call that failed may still have moved the train.
fn see_through(pusher: Pusher, order: Order) {
  complaint: LogLine = "push {order.number} isn't confirmed yet"
  while keep_trying(complaint, () => pusher.send(order)) is some(progress) {
    match progress {
      :finished => _ = queue.put(answers, :pushed(Clock.monotonic()))
      :out_of_step(latest) => _ = queue.put(answers, :out_of_step(latest))
      :still_moving => if tasks.sleep(pause_while_moving) is :woke { continue }
    }

    return
  }
}

// Repeats a call until it succeeds, and logs each failure. Returns none if the worker is stopping.
fn keep_trying<T: Owned, E: Shown>(complaint: LogLine, call: fn() -> T fails E) -> T? {
  loop {
    return call() catch e {
      if tasks.is_canceled() { return none }
      Log.line("{complaint}: {e}")
      if tasks.sleep(pause_after_failure) is not :woke { return none }
      continue
    }
  }
}
