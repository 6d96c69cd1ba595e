// The switchboard: who is connected, and where each message is. Nothing here waits. The connections
// report what happens, and are woken when there's something for them to send.
import shared_state { Queue, SharedState, Table, Tx, Visitor }
import tasks
import ./plan { Plan }
import ./roster { Name }

// The most jobs that a worker has at once. The rest wait here, out of the way of a crash.
pub const max_jobs = 16

const news = tasks.Notify.new()

pub shared port Live = SharedState<Board>

pub data Timeouts {
  answer: Duration,    // how long a worker has to answer its oldest job, or a ping
  patience: Duration,  // how long a message waits for a worker to take it
}

pub type Board {
  pub readonly plan: Frozen<Plan>,
  timeouts: Timeouts,
  last_id: Int = 0,
  seats: Table<Name, Seat> = Table(),  // the machines that are connected
  calls: Table<Name, Call> = Table(),  // A machine has one at a time, which keeps them in order.
  links: Table<Name, Link> = Table(),  // the workers that are connected
}

fn Board.visit_tables(edit self, edit visitor: Visitor) {
  @seats.visit(edit visitor)
  @calls.visit(edit visitor)
  @links.visit_with_rows(edit visitor, Link.visit_tables)
}

pub fn new(take plan: Plan, timeouts: Timeouts) -> SharedState<Board> {
  shared_state.new(Board { plan: Frozen.of(plan), timeouts }, Board.visit_tables)
}

fn Board.new_id(edit self) -> Int {
  @last_id += 1
  @last_id
}

// One connection of a machine or a worker. A newer one under the same name takes its place.
pub type Session { pub readonly name: Name, id: Int }

pub fn Session.news(self) -> tasks.Notify { news.derive_from_text(@name) }

fn wake(edit tx: Tx, name: Name) { tx.wake_all(news.derive_from_text(name)) }

// ## Machines

pub type Payload = Frozen<List<u8>>

pub type Outcome = reply(Payload) | crashed | no_worker

data Seat { session: Int, outcome: Outcome? = none }

// A message that has no outcome yet.
data Call {
  session: Int,
  payload: Payload,
  waiting_since: MonotonicTime,  // when this try began
  place: Place = :unplaced,
  failed_on: List<Name> = [],  // a worker for each try so far
}

type Place = unplaced | queued(worker: Name, job: Int) | held(worker: Name)

pub fn Board.connect_machine(edit self, edit tx: Tx, machine: Name) -> Session {
  id = @new_id()
  @seats.put(machine, Seat { session: id })
  wake(edit tx, machine)
  Session { name: machine, id }
}

// A message that it has already sent is still delivered.
pub fn Board.disconnect_machine(edit self, session: Session) {
  if @is_seated(session) { @seats.remove(session.name) }
}

pub fn Board.is_seated(self, session: Session) -> Bool {
  @seats.get(session.name)?.session == session.id
}

// Whether the session is waiting for a call to end, which may be one from an earlier connection.
pub fn Board.is_busy(self, session: Session) -> Bool {
  @is_seated(session) and @calls.has(session.name)
}

pub fn Board.submit(edit self, edit tx: Tx, session: Session, take payload: Payload) {
  require not @is_busy(session)

  if not @is_seated(session) { return }
  @calls.put(session.name, Call { session: session.id, payload, waiting_since: Clock.monotonic() })
  @place(edit tx, session.name)
}

// Returns none if a newer connection has taken this one's place.
pub fn Board.take_outcome(edit self, session: Session) -> Outcome? {
  if @is_seated(session) { @seats.at_to_edit(session.name).outcome.take() } else { none }
}

fn Board.finish(edit self, edit tx: Tx, machine: Name, take outcome: Outcome) {
  session = @calls.at(machine).session
  @calls.remove(machine)
  if edit @seats.get_to_edit(machine) is some(seat) and seat.session == session {
    seat.outcome = outcome
  }

  wake(edit tx, machine)
}

// ## Routing

// The workers that may see a machine's messages.
fn Board.route(self, machine: Name) -> List<Name> { @plan.handfuls[machine] }

fn Board.choose_worker(self, machine: Name) -> Name? {
  failed_on = @calls.at(machine).failed_on
  @route(machine)
    .filter(worker => @links.get(worker) is some(link) and not link.is_leaving)
    .min_by(worker => (failed_on.has(worker), @links.at(worker).load()))
}

// Puts a call in line for a worker, if the machine has one that's up.
fn Board.place(edit self, edit tx: Tx, machine: Name) {
  @calls.at_to_edit(machine).place = :unplaced
  worker = @choose_worker(machine) else return
  job = @new_id()
  @calls.at_to_edit(machine).place = :queued(worker, job)
  @links.at_to_edit(worker).line.push_back(Ticket { machine, job })
  @alert(edit tx, worker)
}

// Those that have waited longest go first.
fn Board.place_all(edit self, edit tx: Tx, machines: [Name]) {
  for machine in machines.sorted_by(machine => (@calls.at(machine).waiting_since, machine)) {
    @place(edit tx, machine)
  }
}

fn Board.place_unplaced(edit self, edit tx: Tx) {
  @place_all(edit tx, @calls.keys_where((_, call) => call.place is :unplaced))
}

// Finds new places for the calls that are in line for a worker.
fn Board.empty_line(edit self, edit tx: Tx, worker: Name) {
  @place_all(edit tx, @calls.keys_where((_, call) => call.place is :queued(at, _) and at == worker))
}

// A message gets as many tries as there are workers on its route.
fn Board.retry(edit self, edit tx: Tx, machine: Name, failed_worker: Name) {
  edit call = @calls.at_to_edit(machine)
  call.failed_on.push(failed_worker)
  call.waiting_since = Clock.monotonic()
  if @calls.at(machine).failed_on.size < @route(machine).size {
    @place(edit tx, machine)
  } else {
    @finish(edit tx, machine, :crashed)
  }
}

// ## Workers

data Ticket { machine: Name, job: Int }

data Link {
  session: Int,
  timer_start: MonotonicTime,     // when it came to owe its oldest answer, or last owed one
  is_pinged: Bool = false,        // It gets no jobs until it answers.
  line: Queue<Ticket> = Queue(),  // not yet sent, and perhaps given up on
  held: List<Ticket> = [],        // sent, and not yet answered
  has_news: Bool = false,         // Its connection should ask for the next order.
  is_leaving: Bool = false,       // It has said goodbye, and takes no more jobs.
}

fn Link.visit_tables(edit self, edit visitor: Visitor) { @line.visit(edit visitor) }

fn Link.load(self) -> Int { @line.size() + @held.size }

fn Link.owes_answer(self) -> Bool { @is_pinged or not @held.is_empty() }

// Call this before sending anything that needs an answer.
fn Link.expect_answer(edit self) {
  if not @owes_answer() { @timer_start = Clock.monotonic() }
}

fn Link.ping(edit self) -> Order {
  @expect_answer()
  @is_pinged = true
  :ping
}

// What to send to a worker. Only `next_order` makes a Job.
pub type Order = job(Job) | ping | bye
pub type Job { pub readonly id: Int, pub readonly machine: Name, pub readonly payload: Payload }

pub data UnknownJob {}

pub fn Board.connect_worker(edit self, edit tx: Tx, worker: Name) -> Session {
  if @links.has(worker) { @drop_worker(edit tx, worker) }
  id = @new_id()
  @links.put(worker, Link { session: id, timer_start: Clock.monotonic() })
  @place_unplaced(edit tx)
  Session { name: worker, id }
}

pub fn Board.disconnect_worker(edit self, edit tx: Tx, session: Session) {
  if @is_linked(session) { @drop_worker(edit tx, session.name) }
}

pub fn Board.is_linked(self, session: Session) -> Bool {
  @links.get(session.name)?.session == session.id
}

pub fn Board.has_news(self, session: Session) -> Bool {
  not @is_linked(session) or @links.at(session.name).has_news
}

pub fn Board.holds_jobs(self, session: Session) -> Bool {
  @is_linked(session) and not @links.at(session.name).held.is_empty()
}

fn Board.alert(edit self, edit tx: Tx, worker: Name) {
  @links.at_to_edit(worker).has_news = true
  wake(edit tx, worker)
}

// Returns the next thing to send to this worker, if there's anything.
pub fn Board.next_order(edit self, session: Session) -> Order? {
  if not @is_linked(session) { return none }
  worker = session.name
  @links.at_to_edit(worker).has_news = false
  link = @links.at(worker)
  if link.is_leaving {
    return if link.held.is_empty() { :bye } else { none }
  }

  if link.is_pinged or link.held.size >= max_jobs { return none }

  while @links.at_to_edit(worker).line.pop_front() is some(ticket) {
    if @calls.get(ticket.machine)?.place == :queued(worker, ticket.job) {
      return :job(@hand_over(worker, ticket))
    }
  }

  if @is_due_a_ping(@links.at(worker)) { @links.at_to_edit(worker).ping() } else { none }
}

fn Board.hand_over(edit self, worker: Name, ticket: Ticket) -> Job {
  edit link = @links.at_to_edit(worker)
  link.expect_answer()
  link.held.push(ticket)
  edit call = @calls.at_to_edit(ticket.machine)
  call.place = :held(worker)
  Job { id: ticket.job, machine: ticket.machine, payload: call.payload }
}

pub fn Board.answer(edit self, edit tx: Tx, session: Session, job: Int, take reply: Payload) {
  if not @is_linked(session) { return }
  edit link = @links.at_to_edit(session.name)
  at = link.held.find_where(ticket => ticket.job == job) else fail UnknownJob {}
  ticket = link.held.remove(at)

  // Timing each job from when it was sent would make a worker that's only busy look stuck.
  if at == 0 { link.timer_start = Clock.monotonic() }
  @finish(edit tx, ticket.machine, :reply(reply))
}

pub fn Board.pong(edit self, session: Session) {
  if not @is_linked(session) { return }
  edit link = @links.at_to_edit(session.name)
  if link.is_pinged and link.held.is_empty() { link.timer_start = Clock.monotonic() }
  link.is_pinged = false
}

// The worker still has to answer the jobs that it holds. Otherwise a message that made workers exit
// politely could go around for ever.
pub fn Board.begin_leaving(edit self, edit tx: Tx, session: Session) {
  if not @is_linked(session) { return }
  @links.at_to_edit(session.name).is_leaving = true
  @empty_line(edit tx, session.name)
}

fn Board.drop_worker(edit self, edit tx: Tx, worker: Name) {
  held = @links.at(worker).held
  @links.remove(worker)
  wake(edit tx, worker)
  for ticket in held { @retry(edit tx, ticket.machine, worker) }
  @empty_line(edit tx, worker)
}

// ## Time

// Keeps the board's time until the task is canceled.
pub fn keep_time() {
  while tasks.sleep(100ms) is :woke {
    tasks.isolated(() => shared_state.change(Live, (live, tx) => live.tick(edit tx))) catch why {
      Log.line("a tick failed: {why}")
    }
  }
}

fn Board.tick(edit self, edit tx: Tx) {
  now = Clock.monotonic()
  for worker in @links.keys().sorted() {
    link = @links.at(worker)
    if link.owes_answer() and now - link.timer_start >= @timeouts.answer {
      @drop_worker(edit tx, worker)
    } else if @is_due_a_ping(link) {
      @alert(edit tx, worker)
    }
  }

  expired = @calls.keys_where((_, call) => {
    call.place is not :held(_) and now - call.waiting_since >= @timeouts.patience
  })

  for machine in expired { @finish(edit tx, machine, :no_worker) }
}

// Pinging an idle worker finds out that it's gone before a message is lost on it.
fn Board.is_due_a_ping(self, link: Link) -> Bool {
  not link.owes_answer() and Clock.monotonic() - link.timer_start >= @timeouts.answer / 2
}
