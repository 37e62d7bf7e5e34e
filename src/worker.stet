// The loop that makes every decision about the kiln. It has its turn at the journal whenever it
// isn't waiting for news from the crew, who wait on the devices beside it.
import clock
import error
import system
import tasks
import ./crew { Crew, News }
import ./folder { Folder }
import ./intake { Intake }
import ./journal { Journal }
import ./kiln { Kiln }
import ./meter { Meter }
import ./meter_line { MeterLine }
import ./pots { Percent, PotId }
import ./pusher { Push, Pusher }
import ./tunnel { Tunnel }
import ./works { Check, PushOrdered, Reading }

const shortest_wait = 1ms  // Each round waits a little, which gives the crew a turn.
const longest_wait = 1s    // Nothing announces a new ticket or a drain, so the loop has to look.

// A round takes only this many tickets and answers, so that a flood of them can't delay a push.
const batch_size = 100

// What the worker has from the pusher about its latest push, which it needs to end a drain.
type LatestPush = unknown | asked_for | just_heard(Push)

// These times come from the steady clock, so that a change of date can't cut a stay short. That
// clock doesn't outlast a restart, so after one the train's stay begins again.
unique type Worker {
  journal: Journal,
  intake: Intake,
  standing_since: MonotonicTime,
  gathering_since: MonotonicTime? = none,  // the first pass since the last gathering ended
  meter_line: MeterLine = MeterLine(),
  latest_push: LatestPush = :unknown,
}

// Feeds the kiln, and returns once it has been drained.
pub fn run(folder: Folder, meter: Meter, pusher: Pusher) {
  kiln = folder.read_kiln()
  journal = Journal.open(folder, kiln)
  var worker = Worker { journal, intake: Intake(folder), standing_since: Clock.monotonic() }
  with Crew = crew.Queues() {
    tasks.cancel_when(() => worker.work(folder, kiln), () => crew.run(meter, pusher))
  }
}

spec fn has_recorded_start() -> Bool {
  any Journal.record(_, event) returned _ { event is :started(_) }
}

fn Worker.work(edit self, folder: Folder, kiln: Kiln) {
  claim before Folder.clear_drain_request(_) { last Tunnel.is_empty returned true }
  claim if succeeds { @journal.works.tunnel.is_empty() }

  // The journal may have been cut short or replaced, so a drain needs the pusher's word too.
  claim before Folder.clear_drain_request(_) { last Worker.agrees_with returned true }
  claim if succeeds {
    @latest_push is :just_heard(latest)
      and latest.number == @journal.works.tunnel.pushes
      and latest.pots.is_empty()
  }

  // A run records its start, which ends the old passes, before its first round or new order. So no
  // history can leave out a stop.
  claim before Worker.order_push(_, _) { has_recorded_start() }
  claim before Worker.feed_round(_) { has_recorded_start() }
  claim before Worker.drain_round(_) { has_recorded_start() }

  // Pots are only loaded in a round that began with no drain asked for.
  claim before Worker.order_push(_, pots) {
    pots.is_empty() or last Folder.is_drain_requested returned false
  }

  // Only the owner withdraws or rushes a pot.
  claim before Journal.record(_, event) { event is not :withdrawn(_) | :rushed(_) }

  // No failed write is passed over, since the journal in memory may then be ahead of the file.
  claim if succeeds { Journal.record never failed }

  @record_start(kiln)
  if kiln != @journal.works.tunnel.kiln { @change_settings(kiln) }
  latest = @feed_until_drained(folder)
  @end_drain(folder, latest)
}

// Records the start, and takes up a push that the last run left under way.
fn Worker.record_start(edit self, kiln: Kiln) {
  // New holds take effect with this line, since a second one would read as a second restart.
  in_force = @journal.works.tunnel.kiln
  @journal.record(:started(if kiln.fires_like(in_force) { kiln } else { in_force }))
  @send_open_order()
}

// The pots in the tunnel finish under the settings that they went in with.
fn Worker.change_settings(edit self, kiln: Kiln) {
  Log.line("kiln.json has changed, and takes effect once the tunnel is empty")
  while not @journal.works.tunnel.is_empty() { @drain_round() }
  @journal.record(:started(kiln))
}

// Returns the pusher's latest push, once a drain has emptied the tunnel.
fn Worker.feed_until_drained(edit self, folder: Folder) -> Push {
  Log.line("feeding the kiln")
  for id in @journal.works.waiting.keys() { @request_first_check(id) }

  loop {
    if not folder.is_drain_requested() {
      @feed_round()
    } else if not @journal.works.tunnel.is_empty() {
      @drain_round()
    } else if @latest_push is :just_heard(latest) {
      return latest
    } else {
      @ask_pusher_round()
    }
  }
}

fn Worker.end_drain(self, folder: Folder, latest: Push) {
  if not @agrees_with(latest) { fail out_of_step(latest.number) }
  folder.clear_drain_request()
  Log.line("the tunnel is drained")
}

fn Worker.feed_round(edit self) {
  claim if succeeds { Journal.record never failed }

  if @is_push_due() {
    @review_gathering()
    if @journal.works.has_pots_to_fire() { @order_push(@journal.works.next_load()) }
  }

  for id in @intake.admit(edit @journal, batch_size) { @request_first_check(id) }
  @meter_line.release_rechecks(Clock.monotonic())
  @await_news(if @intake.has_backlog() { shortest_wait } else { wait_until(@next_push()) })
}

fn Worker.drain_round(edit self) {
  claim before Worker.order_push(_, pots) { pots.is_empty() }
  claim if succeeds { Journal.record never failed }

  if @is_push_due() { @order_push([]) }
  @await_news(wait_until(@next_push()))
}

fn Worker.ask_pusher_round(edit self) {
  claim if succeeds { Journal.record never failed }

  if @latest_push is not :asked_for { crew.request_latest_push() }
  @latest_push = :asked_for
  @await_news(longest_wait)
}

// Whether this is the journal's last push. In an empty tunnel, that was of an empty car.
fn Worker.agrees_with(self, latest: Push) -> Bool {
  latest.number == @journal.works.tunnel.pushes and latest.pots.is_empty()
}

fn out_of_step(latest: Int) -> error.Error {
  error.other(
    "the pusher's latest push, number {latest}, doesn't match the journal, so check the tunnel"
  )
}

fn Worker.await_news(edit self, patience: Duration) {
  claim if succeeds { Journal.record never failed }

  @begin_checks()
  wait = min(patience, wait_until(@meter_line.next_retry()))
  var heard = List<News>()
  withdrawn = @journal.let_others_in(() => heard = crew.news(wait, batch_size))
  for id in withdrawn { Log.line("pot {id} is withdrawn") }
  if not withdrawn.is_empty() { @review_gathering() }

  // An answer that wasn't used at once was for a drain that has been called off. The train may move
  // before the next, so that one has to ask again.
  if @latest_push is :just_heard(_) { @latest_push = :unknown }

  for news in heard {
    @hear(news)
    @begin_checks()  // The meter can be at work while the rest is written down.
  }
}

// Returns how long the loop may wait for news, if it has something else to do at `due`.
fn wait_until(due: MonotonicTime?) -> Duration {
  ((due else return longest_wait) - Clock.monotonic()).clamp(shortest_wait, longest_wait)
}

fn Worker.is_push_due(self) -> Bool { @next_push() is some(due) and due <= Clock.monotonic() }

// Returns when the next push is due, or none if one is under way or there's nothing to move.
fn Worker.next_push(self) -> MonotonicTime? {
  tunnel = @journal.works.tunnel
  if tunnel.entering is not none { return none }
  if tunnel.is_empty() { return (try @gathering_since) + tunnel.kiln.gather_seconds }
  @standing_since + tunnel.pace()
}

// A gathering ends when the worker finds no pot ready. It looks when a car could be loaded and
// after a withdrawal, and not in each round, since that may mean going through the whole line.
fn Worker.review_gathering(edit self) {
  if not @journal.works.has_ready_pot() { @gathering_since = none }
}

fn Worker.order_push(edit self, take pots: List<PotId>) {
  claim before crew.request_push(order) {
    last Journal.record(_, event) returned _
      and event is :push_ordered(push)
      and push.pots == order.pots
  }

  @journal.record(:push_ordered(PushOrdered { pots, stood_seconds: clock.since(@standing_since) }))
  @send_open_order()
}

fn Worker.send_open_order(self) {
  order = @journal.works.tunnel.open_order() else return
  if order.pots.is_empty() {
    Log.line("push {order.number}: an empty car")
  } else {
    Log.line("push {order.number}: a car with {system.unquoted_line(order.pots.join(" "))}")
  }

  crew.request_push(order)
}

fn Worker.request_first_check(edit self, id: PotId) {
  works = @journal.works
  if works.tunnel.kiln.misfit(works.waiting[id].pot) is some(misfit) {
    Log.line("pot {id} waits for settings that fit it: {misfit.text}")
  } else {
    @meter_line.add_first_check(works.check_for(id))
  }
}

fn Worker.begin_checks(edit self) {
  while @meter_line.begin_call(@journal.works, Clock.monotonic()) is some(check) {
    crew.request_check(check)
  }
}

fn Worker.hear(edit self, news: News) {
  match news {
    :measured(check, percent) => {
      @meter_line.end_call(check)
      if @journal.works.wants(check) { @record_reading(check, percent) }
    }
    :check_failed(check, failed_at) => @meter_line.end_failed_call(check, failed_at)
    :pushed(confirmed_at) => @record_push(confirmed_at)
    :out_of_step(latest) => fail out_of_step(latest)
    :latest_push(latest) => @latest_push = :just_heard(latest)
  }
}

fn Worker.record_push(edit self, confirmed_at: MonotonicTime) {
  leaving = @journal.works.tunnel.train.last() else panic("a tunnel has a position")
  @journal.record(:pushed)
  @standing_since = confirmed_at
  for id in leaving.ids() { Log.line("pot {id} is fired") }
}

fn Worker.record_reading(edit self, check: Check, moisture_percent: Percent) {
  proved require @journal.works.wants(check)

  @journal.record(:checked(Reading { pot: check.pot, moisture_percent }))
  kiln = @journal.works.tunnel.kiln
  if kiln.passes(moisture_percent) {
    Log.line("pot {check.pot} is dry, at {moisture_percent}%")
    if @gathering_since is none { @gathering_since = Clock.monotonic() }
  } else {
    Log.line("pot {check.pot} is too damp, at {moisture_percent}%")
    @meter_line.add_recheck(check, Clock.monotonic() + kiln.recheck_seconds)
  }
}
