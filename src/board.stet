// The switchboard: who is connected, and where each message is. Nothing here waits. The connections
// report what happens, and are woken when there's something for them to send.
import shared_state { Queue, SharedState, Table, Tx, Visitor }
import tasks
import ./inquiry { aftermath, Inquiry, Quarantine }
import ./plan { Plan }
import ./roster { Name }

// The most jobs that a worker has at once. The rest wait here, out of the way of a crash.
pub const max_jobs = 16

const news = tasks.Notify.new()

pub shared port Live = SharedState<Board>

pub data Timeouts {
  answer: Duration,    // how long a worker has to answer its oldest job, or a ping
  patience: Duration,  // how long a message waits for a worker to take it
}

pub type Board {
  pub readonly plan: Frozen<Plan>,
  test_worker: Name,
  timeouts: Timeouts,
  last_id: Int = 0,
  seats: Table<Name, Seat> = Table(),  // the machines that are connected
  calls: Table<Name, Call> = Table(),  // A machine has one at a time, which keeps them in order.
  links: Table<Name, Link> = Table(),  // the workers that are connected
  contacts: Table<Name, Contact> = Table(),  // the machines that were answered a moment ago
  pub readonly inquiry: Inquiry = Inquiry(),
  pub readonly quarantines: Table<Name, Quarantine> = Table(),
}

fn Board.visit_tables(edit self, edit visitor: Visitor) {
  @seats.visit(edit visitor)
  @calls.visit(edit visitor)
  @links.visit_with_rows(edit visitor, Link.visit_tables)
  @contacts.visit(edit visitor)
  @inquiry.visit_tables(edit visitor)
  @quarantines.visit(edit visitor)
}

pub fn new(take plan: Plan, test_worker: Name, timeouts: Timeouts) -> SharedState<Board> {
  shared_state.new(Board { plan: Frozen.of(plan), test_worker, timeouts }, Board.visit_tables)
}

fn Board.new_id(edit self) -> Int {
  @last_id += 1
  @last_id
}

// One connection of a machine or a worker. A newer one under the same name takes its place.
pub type Session { pub readonly name: Name, id: Int }

pub fn Session.news(self) -> tasks.Notify { news.derive_from_text(@name) }

fn wake(edit tx: Tx, name: Name) { tx.wake_all(news.derive_from_text(name)) }

// ## Machines

pub type Payload = Frozen<List<u8>>

pub type Outcome = reply(Payload) | crashed | no_worker

data Seat { session: Int, outcome: Outcome? = none }

// A message that has no outcome yet.
data Call {
  session: Int,
  payload: Payload,
  waiting_since: MonotonicTime,  // when this try began
  place: Place = :unplaced,
  failed_tries: Size = 0,
}

type Place = unplaced | queued(worker: Name, job: Int) | held(worker: Name)

pub fn Board.connect_machine(edit self, edit tx: Tx, machine: Name) -> Session {
  id = @new_id()
  @seats.put(machine, Seat { session: id })
  wake(edit tx, machine)
  Session { name: machine, id }
}

// A message that it has already sent is still delivered.
pub fn Board.disconnect_machine(edit self, session: Session) {
  if @is_seated(session) { @seats.remove(session.name) }
}

pub fn Board.is_seated(self, session: Session) -> Bool {
  @seats.get(session.name)?.session == session.id
}

// Whether the session is waiting for a call to end, which may be one from an earlier connection.
pub fn Board.is_busy(self, session: Session) -> Bool {
  @is_seated(session) and @calls.has(session.name)
}

pub fn Board.submit(edit self, edit tx: Tx, session: Session, take payload: Payload) {
  require not @is_busy(session)

  if not @is_seated(session) { return }
  @calls.put(session.name, Call { session: session.id, payload, waiting_since: Clock.monotonic() })
  @place(edit tx, session.name)
}

// Returns none if a newer connection has taken this one's place.
pub fn Board.take_outcome(edit self, session: Session) -> Outcome? {
  if @is_seated(session) { @seats.at_to_edit(session.name).outcome.take() } else { none }
}

fn Board.finish(edit self, edit tx: Tx, machine: Name, take outcome: Outcome) {
  session = @calls.at(machine).session
  @calls.remove(machine)
  if edit @seats.get_to_edit(machine) is some(seat) and seat.session == session {
    seat.outcome = outcome
  }

  wake(edit tx, machine)
}

// ## Routing

// The workers that may see a machine's messages.
fn Board.route(self, machine: Name) -> List<Name> {
  if @quarantines.has(machine) { [@test_worker] } else { @plan.handfuls[machine] }
}

// A machine stays with the worker that has just answered it, so that it endangers one at a time.
// Otherwise it tries a worker that hasn't failed under it, since that's what tells suspects apart.
fn Board.choose_worker(self, machine: Name) -> Name? {
  latest = @contacts.get(machine)?.worker
  failures = @inquiry.failures_of(machine)
  @route(machine)
    .filter(worker => @links.get(worker) is some(link) and not link.is_leaving)
    .filter(worker => not @has_rival_at(worker, machine))
    .min_by(worker => (latest != worker, failures.has(worker), @links.at(worker).load()))
}

// Tied suspects take turns at a worker, so that the next failure breaks the tie.
fn Board.has_rival_at(self, worker: Name, machine: Name) -> Bool {
  rival = @links.at(worker).on_trial else return false
  if rival == machine or not @inquiry.is_tied(machine) or not @inquiry.is_tied(rival) {
    return false
  }

  @contacts.get(rival)?.worker == worker
    or (@calls.get(rival)?.place is some(:queued(at, _) | :held(at)) and at == worker)
}

// Puts a call in line for a worker, if the machine has one that's up.
fn Board.place(edit self, edit tx: Tx, machine: Name) {
  @calls.at_to_edit(machine).place = :unplaced
  worker = @choose_worker(machine) else return
  job = @new_id()
  @calls.at_to_edit(machine).place = :queued(worker, job)
  edit link = @links.at_to_edit(worker)
  link.line.push_back(Ticket { machine, job })
  if @inquiry.is_tied(machine) { link.on_trial = machine }
  @alert(edit tx, worker)
}

// Those that have waited longest go first.
fn Board.place_all(edit self, edit tx: Tx, machines: [Name]) {
  for machine in machines.sorted_by(machine => (@calls.at(machine).waiting_since, machine)) {
    @place(edit tx, machine)
  }
}

fn Board.place_unplaced(edit self, edit tx: Tx) {
  ready = @calls.keys_where((machine, call) => {
    call.place is :unplaced and @choose_worker(machine) is not none
  })

  @place_all(edit tx, ready)
}

// Finds new places for the calls that are in line for a worker.
fn Board.empty_line(edit self, edit tx: Tx, worker: Name) {
  @place_all(edit tx, @calls.keys_where((_, call) => call.place is :queued(at, _) and at == worker))
}

// A message gets a try for each worker in its machine's handful, and one on the test worker.
fn Board.retry(edit self, edit tx: Tx, machine: Name, failed_worker: Name) {
  edit call = @calls.at_to_edit(machine)
  call.failed_tries += 1
  call.waiting_since = Clock.monotonic()
  has_tries_left = @quarantines.has(machine) or call.failed_tries < @plan.handfuls[machine].size
  if has_tries_left and failed_worker != @test_worker {
    @place(edit tx, machine)
  } else {
    @finish(edit tx, machine, :crashed)
  }
}

// ## Workers

data Ticket { machine: Name, job: Int }

data Contact { worker: Name, answered_at: MonotonicTime }

data Link {
  session: Int,
  timer_start: MonotonicTime,  // when it came to owe its oldest answer, or last owed one
  is_pinged: Bool = false,  // It gets no jobs until it answers.
  checked_after: Int,  // the inquiry's `failure_count` when it dialed in, or was last pinged
  on_trial: Name? = none,  // the last tied suspect that was sent its way
  line: Queue<Ticket> = Queue(),  // not yet sent, and perhaps given up on
  held: List<Ticket> = [],  // sent, and not yet answered
  has_news: Bool = false,  // Its connection should ask for the next order.
  is_leaving: Bool = false,  // It has said goodbye, and takes no more jobs.
}

fn Link.visit_tables(edit self, edit visitor: Visitor) { @line.visit(edit visitor) }

fn Link.load(self) -> Int { @line.size() + @held.size }

fn Link.has_left(self) -> Bool { @is_leaving and @held.is_empty() }

fn Link.owes_answer(self) -> Bool { @is_pinged or not @held.is_empty() }

// Call this before sending anything that needs an answer.
fn Link.expect_answer(edit self) {
  if not @owes_answer() { @timer_start = Clock.monotonic() }
}

// What to send to a worker. Only `next_order` makes a Job.
pub type Order = job(Job) | ping | bye
pub type Job { pub readonly id: Int, pub readonly machine: Name, pub readonly payload: Payload }

pub data UnknownJob {}

pub fn Board.connect_worker(edit self, edit tx: Tx, worker: Name) -> Session {
  if @links.has(worker) { @fail_worker(edit tx, worker) }
  id = @new_id()
  @links.put(worker, Link {
    session: id,
    timer_start: Clock.monotonic(),
    checked_after: @inquiry.failure_count,
  })

  @place_unplaced(edit tx)
  Session { name: worker, id }
}

// This counts as a failure, unless the worker had finished leaving or the relay is stopping.
pub fn Board.disconnect_worker(edit self, edit tx: Tx, session: Session, is_stopping: Bool) {
  if not @is_linked(session) { return }
  if is_stopping or @links.at(session.name).has_left() {
    @drop_worker(edit tx, session.name)
  } else {
    @fail_worker(edit tx, session.name)
  }
}

pub fn Board.is_linked(self, session: Session) -> Bool {
  @links.get(session.name)?.session == session.id
}

pub fn Board.has_news(self, session: Session) -> Bool {
  not @is_linked(session) or @links.at(session.name).has_news
}

pub fn Board.holds_jobs(self, session: Session) -> Bool {
  @is_linked(session) and not @links.at(session.name).held.is_empty()
}

fn Board.alert(edit self, edit tx: Tx, worker: Name) {
  @links.at_to_edit(worker).has_news = true
  wake(edit tx, worker)
}

// Returns the next thing to send to this worker, if there's anything.
pub fn Board.next_order(edit self, edit tx: Tx, session: Session) -> Order? {
  // **Confinement.** A job goes only to a worker in its machine's handful, or in quarantine only to
  // the test worker.
  claim if result is some(:job(job)) {
    if (old @quarantines).has(job.machine) {
      session.name == old @test_worker
    } else {
      (old @plan).handfuls.get(job.machine) is some(handful) and handful.has(session.name)
    }
  }

  if not @is_linked(session) { return none }
  worker = session.name
  @links.at_to_edit(worker).has_news = false
  link = @links.at(worker)
  if link.is_leaving {
    return if link.has_left() { :bye } else { none }
  }

  // The test worker has one job at a time, so that few messages are lost when it crashes.
  room = if worker == @test_worker { 1 } else { max_jobs }
  if link.is_pinged or link.held.size >= room { return none }

  while @links.at_to_edit(worker).line.pop_front() is some(ticket) {
    if @calls.get(ticket.machine)?.place != :queued(worker, ticket.job) { continue }

    // The machine may have gone into or out of quarantine since it joined this line.
    if not @route(ticket.machine).has(worker) {
      @place(edit tx, ticket.machine)
      continue
    }

    if @is_checked_for(worker, ticket.machine) { return :job(@hand_over(worker, ticket)) }
    @links.at_to_edit(worker).line.push_front(ticket)
    return @ping(worker)
  }

  if @is_due_a_ping(@links.at(worker)) { @ping(worker) } else { none }
}

// A suspect goes only to a worker that has shown itself alive since the suspect's last failure.
// Otherwise an outage that took many workers at once would look like a machine crashing them in
// turn.
fn Board.is_checked_for(self, worker: Name, machine: Name) -> Bool {
  failure = @inquiry.latest_failure(machine) else return true
  @links.at(worker).checked_after >= failure
}

fn Board.ping(edit self, worker: Name) -> Order {
  edit link = @links.at_to_edit(worker)
  link.expect_answer()
  link.is_pinged = true
  link.checked_after = @inquiry.failure_count
  :ping
}

fn Board.hand_over(edit self, worker: Name, ticket: Ticket) -> Job {
  @contacts.remove(ticket.machine)
  edit link = @links.at_to_edit(worker)
  link.expect_answer()
  link.held.push(ticket)
  edit call = @calls.at_to_edit(ticket.machine)
  call.place = :held(worker)
  Job { id: ticket.job, machine: ticket.machine, payload: call.payload }
}

pub fn Board.answer(edit self, edit tx: Tx, session: Session, job: Int, take reply: Payload) {
  if not @is_linked(session) { return }
  edit link = @links.at_to_edit(session.name)
  at = link.held.find_where(ticket => ticket.job == job) else fail UnknownJob {}
  ticket = link.held.remove(at)

  // Timing each job from when it was sent would make a worker that's only busy look stuck.
  now = Clock.monotonic()
  if at == 0 { link.timer_start = now }
  @contacts.put(ticket.machine, Contact { worker: session.name, answered_at: now })
  @inquiry.record_answer(ticket.machine, now)
  @finish(edit tx, ticket.machine, :reply(reply))
}

pub fn Board.pong(edit self, session: Session) {
  if not @is_linked(session) { return }
  edit link = @links.at_to_edit(session.name)
  if link.is_pinged and link.held.is_empty() { link.timer_start = Clock.monotonic() }
  link.is_pinged = false
}

// The worker still has to answer the jobs that it holds. Otherwise a message that made workers exit
// politely could go around for ever.
pub fn Board.begin_leaving(edit self, edit tx: Tx, session: Session) {
  if not @is_linked(session) { return }
  @links.at_to_edit(session.name).is_leaving = true
  @empty_line(edit tx, session.name)
}

// The verdict comes before any retry, so that a culprit's message doesn't crash one more.
fn Board.fail_worker(edit self, edit tx: Tx, worker: Name) {
  talkers = @talkers(worker)
  tx.log_after_commit("worker {worker} failed, while talking to {talkers.size} machines")
  if worker != @test_worker
      and @inquiry.record_failure(worker, talkers, Clock.now()) is some(verdict) {
    @quarantines.put(verdict.machine, verdict.quarantine)
    failed = verdict.quarantine.failures.keys().join(",")
    tx.log_after_commit("quarantined {verdict.machine}, after the failures of {failed}")
  }

  @drop_worker(edit tx, worker)
}

// The machines whose jobs a worker holds, or has just answered.
fn Board.talkers(self, worker: Name) -> Set<Name> {
  now = Clock.monotonic()
  just_answered = @contacts.keys_where((_, contact) => {
    contact.worker == worker and now - contact.answered_at <= aftermath
  })

  Set.of(@links.at(worker).held.map(ticket => ticket.machine) + just_answered)
}

fn Board.drop_worker(edit self, edit tx: Tx, worker: Name) {
  held = @links.at(worker).held
  @links.remove(worker)
  @contacts.retain((_, contact) => contact.worker != worker)
  wake(edit tx, worker)
  for ticket in held { @retry(edit tx, ticket.machine, worker) }
  @empty_line(edit tx, worker)
}

// ## Time

// Keeps the board's time until the task is canceled.
pub fn keep_time() {
  while tasks.sleep(100ms) is :woke {
    tasks.isolated(() => shared_state.change(Live, (live, tx) => live.tick(edit tx))) catch why {
      Log.line("a tick failed: {why}")
    }
  }
}

fn Board.tick(edit self, edit tx: Tx) {
  now = Clock.monotonic()
  for worker in @links.keys().sorted() {
    link = @links.at(worker)
    if link.owes_answer() and now - link.timer_start >= @timeouts.answer {
      @fail_worker(edit tx, worker)
    } else if @is_due_a_ping(link) {
      @alert(edit tx, worker)
    }
  }

  expired = @calls.keys_where((_, call) => {
    call.place is not :held(_) and now - call.waiting_since >= @timeouts.patience
  })

  for machine in expired { @finish(edit tx, machine, :no_worker) }

  @contacts.retain((_, contact) => now - contact.answered_at <= aftermath)
  @inquiry.clear_harmless(now)
  @place_unplaced(edit tx)  // A tied suspect's turn may have come.
}

// Pinging an idle worker finds out that it's gone before a message is lost on it.
fn Board.is_due_a_ping(self, link: Link) -> Bool {
  not link.owes_answer() and Clock.monotonic() - link.timer_start >= @timeouts.answer / 2
}
