// The switchboard: who is connected, and where each message is. Nothing here waits. The connections
// report what happens, and are woken when there's something for them to send.
import shared_state { Queue, SharedState, Table, Tx, Visitor }
import tasks
import ./plan { Plan }
import ./roster { Name }

// The most jobs that a worker has at once. The rest wait here, out of the way of a crash.
pub const max_jobs = 16

const news = tasks.Notify.new()

pub shared port Live = SharedState<Board>

pub type Board {
  pub readonly plan: Frozen<Plan>,
  last_id: Int = 0,
  seats: Table<Name, Seat> = Table(),  // the machines that are connected
  calls: Table<Name, Call> = Table(),  // A machine has one at a time, which keeps them in order.
  links: Table<Name, Link> = Table(),  // the workers that are connected
}

fn Board.visit_tables(edit self, edit visitor: Visitor) {
  @seats.visit(edit visitor)
  @calls.visit(edit visitor)
  @links.visit_with_rows(edit visitor, Link.visit_tables)
}

pub fn new(take plan: Plan) -> SharedState<Board> {
  shared_state.new(Board { plan: Frozen.of(plan) }, Board.visit_tables)
}

fn Board.new_id(edit self) -> Int {
  @last_id += 1
  @last_id
}

// One connection of a machine or a worker. A newer one under the same name takes its place.
pub type Session { pub readonly name: Name, id: Int }

pub fn Session.news(self) -> tasks.Notify { news.derive_from_text(@name) }

fn wake(edit tx: Tx, name: Name) { tx.wake_all(news.derive_from_text(name)) }

// ## Machines

pub type Payload = Frozen<List<u8>>

pub type Outcome = reply(Payload) | crashed

data Seat { session: Int, outcome: Outcome? = none }

// A message that has no outcome yet.
data Call {
  session: Int,
  payload: Payload,
  place: Place = :unplaced,
  failed_on: List<Name> = [],  // a worker for each try so far
}

type Place = unplaced | queued(worker: Name, job: Int) | held(worker: Name)

pub fn Board.connect_machine(edit self, edit tx: Tx, machine: Name) -> Session {
  id = @new_id()
  @seats.put(machine, Seat { session: id })
  wake(edit tx, machine)
  Session { name: machine, id }
}

// A message that it has already sent is still delivered.
pub fn Board.disconnect_machine(edit self, session: Session) {
  if @is_seated(session) { @seats.remove(session.name) }
}

pub fn Board.is_seated(self, session: Session) -> Bool {
  @seats.get(session.name)?.session == session.id
}

// Whether the session is waiting for a call to end, which may be one from an earlier connection.
pub fn Board.is_busy(self, session: Session) -> Bool {
  @is_seated(session) and @calls.has(session.name)
}

pub fn Board.submit(edit self, edit tx: Tx, session: Session, take payload: Payload) {
  require not @is_busy(session)

  if not @is_seated(session) { return }
  @calls.put(session.name, Call { session: session.id, payload })
  @place(edit tx, session.name)
}

// Returns none if a newer connection has taken this one's place.
pub fn Board.take_outcome(edit self, session: Session) -> Outcome? {
  if @is_seated(session) { @seats.at_to_edit(session.name).outcome.take() } else { none }
}

fn Board.finish(edit self, edit tx: Tx, machine: Name, take outcome: Outcome) {
  session = @calls.at(machine).session
  @calls.remove(machine)
  if edit @seats.get_to_edit(machine) is some(seat) and seat.session == session {
    seat.outcome = outcome
  }

  wake(edit tx, machine)
}

// ## Routing

// The workers that may see a machine's messages.
fn Board.route(self, machine: Name) -> List<Name> { @plan.handfuls[machine] }

fn Board.choose_worker(self, machine: Name) -> Name? {
  failed_on = @calls.at(machine).failed_on
  @route(machine)
    .filter(worker => @links.get(worker) is some(link) and not link.is_leaving)
    .min_by(worker => (failed_on.has(worker), @links.at(worker).load()))
}

// Puts a call in line for a worker, if the machine has one that's up.
fn Board.place(edit self, edit tx: Tx, machine: Name) {
  @calls.at_to_edit(machine).place = :unplaced
  worker = @choose_worker(machine) else return
  job = @new_id()
  @calls.at_to_edit(machine).place = :queued(worker, job)
  @links.at_to_edit(worker).line.push_back(Ticket { machine, job })
  @alert(edit tx, worker)
}

fn Board.place_unplaced(edit self, edit tx: Tx) {
  unplaced = @calls.keys_where((_, call) => call.place is :unplaced)
  for machine in unplaced.sorted() { @place(edit tx, machine) }
}

// Finds new places for the calls that are in line for a worker.
fn Board.empty_line(edit self, edit tx: Tx, worker: Name) {
  queued = @calls.keys_where((_, call) => call.place is :queued(at, _) and at == worker)
  for machine in queued.sorted() { @place(edit tx, machine) }
}

// A message gets as many tries as there are workers on its route.
fn Board.retry(edit self, edit tx: Tx, machine: Name, failed_worker: Name) {
  @calls.at_to_edit(machine).failed_on.push(failed_worker)
  if @calls.at(machine).failed_on.size < @route(machine).size {
    @place(edit tx, machine)
  } else {
    @finish(edit tx, machine, :crashed)
  }
}

// ## Workers

data Ticket { machine: Name, job: Int }

data Link {
  session: Int,
  line: Queue<Ticket> = Queue(),  // not yet sent
  held: List<Ticket> = [],        // sent, and not yet answered
  has_news: Bool = false,         // Its connection should ask for the next order.
  is_leaving: Bool = false,       // It has said goodbye, and takes no more jobs.
}

fn Link.visit_tables(edit self, edit visitor: Visitor) { @line.visit(edit visitor) }

fn Link.load(self) -> Int { @line.size() + @held.size }

// What to send to a worker. Only `next_order` makes a Job.
pub type Order = job(Job) | bye
pub type Job { pub readonly id: Int, pub readonly machine: Name, pub readonly payload: Payload }

pub data UnknownJob {}

pub fn Board.connect_worker(edit self, edit tx: Tx, worker: Name) -> Session {
  if @links.has(worker) { @drop_worker(edit tx, worker) }
  id = @new_id()
  @links.put(worker, Link { session: id })
  @place_unplaced(edit tx)
  Session { name: worker, id }
}

pub fn Board.disconnect_worker(edit self, edit tx: Tx, session: Session) {
  if @is_linked(session) { @drop_worker(edit tx, session.name) }
}

pub fn Board.is_linked(self, session: Session) -> Bool {
  @links.get(session.name)?.session == session.id
}

pub fn Board.has_news(self, session: Session) -> Bool {
  not @is_linked(session) or @links.at(session.name).has_news
}

fn Board.alert(edit self, edit tx: Tx, worker: Name) {
  @links.at_to_edit(worker).has_news = true
  wake(edit tx, worker)
}

// Returns the next thing to send to this worker, if there's anything.
pub fn Board.next_order(edit self, session: Session) -> Order? {
  if not @is_linked(session) { return none }
  worker = session.name
  edit link = @links.at_to_edit(worker)
  link.has_news = false
  if link.is_leaving {
    return if link.held.is_empty() { :bye } else { none }
  }

  if link.held.size >= max_jobs { return none }

  ticket = try link.line.pop_front()
  link.held.push(ticket)
  edit call = @calls.at_to_edit(ticket.machine)
  call.place = :held(worker)
  :job(Job { id: ticket.job, machine: ticket.machine, payload: call.payload })
}

pub fn Board.answer(edit self, edit tx: Tx, session: Session, job: Int, take reply: Payload) {
  if not @is_linked(session) { return }
  edit link = @links.at_to_edit(session.name)
  at = link.held.find_where(ticket => ticket.job == job) else fail UnknownJob {}
  ticket = link.held.remove(at)
  @finish(edit tx, ticket.machine, :reply(reply))
}

// The worker still has to answer the jobs that it holds. Otherwise a message that made workers exit
// politely could go around for ever.
pub fn Board.begin_leaving(edit self, edit tx: Tx, session: Session) {
  if not @is_linked(session) { return }
  @links.at_to_edit(session.name).is_leaving = true
  @empty_line(edit tx, session.name)
}

fn Board.drop_worker(edit self, edit tx: Tx, worker: Name) {
  held = @links.at(worker).held
  @links.remove(worker)
  wake(edit tx, worker)
  for ticket in held { @retry(edit tx, ticket.machine, worker) }
  @empty_line(edit tx, worker)
}
