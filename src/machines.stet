// A machine's connection. Each line is a message, and gets one line in answer.
import shared_state
import tasks
import server/config
import server/listener
import ./board { Leftovers, Live, Outcome, Payload, Session }
import ./roster { Caller }

pub const max_message_size = 64 << 10

// Why a message gets no reply. `is_drop` is whether it was a good one that no worker took.
table Failure     | word: Str         | is_drop: Bool {
  crashed         | "crashed"         | false
  no_worker       | "no-worker"       | true
  too_long        | "too-long"        | false
  carriage_return | "carriage-return" | false
  bad_reply       | "bad-reply"       | false
  full            | "full"            | true
}

data Response { line: List<u8>, is_drop: Bool = false }

fn Failure.response(self) -> Response {
  Response { line: concat(["FAILED {@word}\n"]), is_drop: @is_drop }
}

pub unique type Seated {
  session: Session,
  pub readonly caller: Caller,
  leftovers: Leftovers = Leftovers {},
} cleanup leave(session)

fn leave(session: Session) {
  shared_state.change(Live, (live, tx) => live.disconnect_machine(edit tx, session))
}

// Seats a machine for as long as `work` runs, and then reports what its connection has left over.
pub fn with_seat<E>(
  edit connection: listener.Connection,
  machine: Caller,
  seat_count: Int,
  work: fn(edit listener.Connection, edit Seated) fails E,
) {
  var seated = take_seat(machine, seat_count) else fail listener.EndReason.full
  failure: E? = {
    work(edit connection, edit seated)
    none
  } catch reason {
    reason
  }

  // This is for any ending, since the machine may have hung up unnoticed long before.
  _ = take_in_input(edit connection, seated.session)
  seated.leftovers.has_unread = connection.buffered().has('\n')
  board.report_leftovers(seated.session, seated.leftovers)
  if take failure is some(reason) { fail reason }
}

type Input = open | ended

// Buffers whatever has arrived, without waiting, and returns whether that was the end of it.
fn take_in_input(edit connection: listener.Connection, session: Session) -> Input {
  result = connection.wait_for(session.news(), 0s, () => false) catch _ { return :ended }
  if result is :peer_closed { :ended } else { :open }
}

// Returns none if `seat_count` other machines are connected.
fn take_seat(machine: Caller, seat_count: Int) -> Seated? {
  session = shared_state.change(Live, (live, tx) => {
    if live.has_seat_for(machine.name, seat_count) {
      live.connect_machine(edit tx, machine)
    } else {
      none
    }
  })

  Seated { session: try session, caller: machine }
}

pub fn serve(edit connection: listener.Connection, edit seated: Seated) {
  // Nothing that's sent to a machine has a CR in it, which it might take for the end of a line.
  claim before listener.Connection.send(_, sent) { not sent.has('\r') }

  connection.idle_timeout = forever  // A machine may have nothing to say for hours.
  session = seated.session
  tasks.cancel_when(() => converse(edit connection, edit seated), () => wait_until_overdue(session))
}

// A connection that has been replaced or withdrawn gets a moment to say so. Then it has to give up
// its slot, whatever it's waiting for, or one machine could take them all.
fn wait_until_overdue(session: Session) {
  if session.news().wait_until(forever, () => has_lost_seat(session)) { _ = tasks.sleep(100ms) }
}

fn has_lost_seat(session: Session) -> Bool {
  not shared_state.read(Live, live => live.is_seated(session))
}

fn converse(edit connection: listener.Connection, edit seated: Seated) {
  while not has_lost_seat(seated.session)
      and answer_next(edit connection, edit seated) is some(response) {
    if response.is_drop {
      // A machine that has hung up may never read this. Once a stop's time is up there's no
      // telling, so it's logged and isn't sent.
      has_hung_up = take_in_input(edit connection, seated.session) is :ended
      if has_hung_up or tasks.is_canceled() { seated.leftovers.has_unheard_failure = true }
      if tasks.is_canceled() { fail listener.EndReason.draining }
    }

    connection.send(response.line)
    connection.flush()
  }

  board.check_token(seated.caller)
  connection.send("ERR replaced\n")
  connection.flush()
}

// Returns none if the connection has lost its seat.
fn answer_next(edit connection: listener.Connection, edit seated: Seated) -> Response? {
  // A message is submitted under its own connection's session, and has no CR in it.
  claim before board.Board.submit(_, _, sender, payload) {
    sender == (old seated).session and not payload.value.has('\r')
  }

  claim if succeeds and result is some(response) { not response.line.has('\r') }

  session = seated.session
  connection.mark_idle()
  next = read_line(edit connection, session) catch :too_long {
    return if skip_line(edit connection, session) { Failure.too_long.response() } else { none }
  }

  message = try next

  // Some workers would take a CR for the end of a line, and what follows for another machine's job.
  if message.has('\r') { return Failure.carriage_return.response() }
  if not config.has_memory_for_growth(message.size) { return Failure.full.response() }

  match try relay(edit seated, Frozen.of(message)) {
    :reply(reply) if reply.value.has('\r') => Failure.bad_reply.response()
    :reply(reply) => Response { line: concat(["REPLY ", reply.value, "\n"]) }
    :crashed => Failure.crashed.response()
    :no_worker => Failure.no_worker.response()
  }
}

fn read_line(edit connection: listener.Connection, session: Session) -> List<u8>? {
  connection.read_line_or(max_message_size, session.news(), () => has_lost_seat(session))
}

// Drops a line that's too long. Returns false if the connection loses its seat first.
fn skip_line(edit connection: listener.Connection, session: Session) -> Bool {
  loop {
    connection.skip(max_message_size)
    rest = read_line(edit connection, session) catch :too_long { continue }
    return rest is not none
  }
}

fn relay(edit seated: Seated, message: Payload) -> Outcome? {
  session = seated.session
  seated.leftovers.has_unsubmitted = true
  wait_until_free(session)
  if has_lost_seat(session) { return none }
  shared_state.change(Live, (live, tx) => live.submit(edit tx, session, message))
  seated.leftovers.has_unsubmitted = false
  wait_until_free(session)
  shared_state.change(Live, (live, _) => live.take_outcome(session))
}

fn wait_until_free(session: Session) {
  is_free = session.news()
    .wait_until(forever, () => not shared_state.read(Live, live => live.is_busy(session)))
  if not is_free { fail listener.EndReason.draining }
}
