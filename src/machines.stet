// A machine's connection. Each line is a message, and gets one line in answer.
import shared_state
import tasks
import server/config
import server/listener
import ./board { Live, Outcome, Session }
import ./roster { Caller }

pub const max_message_size = 64 << 10

pub unique type Seated { session: Session, caller: Caller } cleanup leave(session)

fn leave(session: Session) {
  shared_state.change(Live, (live, _) => live.disconnect_machine(session))
}

// Returns none if `seat_count` other machines are connected.
pub fn take_seat(machine: Caller, seat_count: Int) -> Seated? {
  session = shared_state.change(Live, (live, tx) => {
    if live.has_seat_for(machine.name, seat_count) {
      live.connect_machine(edit tx, machine)
    } else {
      none
    }
  })

  Seated { session: try session, caller: machine }
}

pub fn serve(edit connection: listener.Connection, seated: Seated) {
  // Nothing that's sent to a machine has a CR in it, which it might take for the end of a line.
  claim before listener.Connection.send(_, sent) { not sent.has('\r') }

  connection.idle_timeout = forever  // A machine may have nothing to say for hours.
  tasks.cancel_when(
    () => converse(edit connection, seated),
    () => wait_until_overdue(seated.session),
  )
}

// A connection that has been replaced or withdrawn gets a moment to say so. Then it has to give up
// its slot, whatever it's waiting for, or one machine could take them all.
fn wait_until_overdue(session: Session) {
  if session.news().wait_until(forever, () => has_lost_seat(session)) { _ = tasks.sleep(100ms) }
}

fn has_lost_seat(session: Session) -> Bool {
  not shared_state.read(Live, live => live.is_seated(session))
}

fn converse(edit connection: listener.Connection, seated: Seated) {
  session = seated.session
  while not has_lost_seat(session) and answer_next(edit connection, session) is some(answer) {
    connection.send(answer)
    connection.flush()
  }

  board.check_token(seated.caller)
  connection.send("ERR replaced\n")
  connection.flush()
}

// Returns none if the connection has lost its seat.
fn answer_next(edit connection: listener.Connection, session: Session) -> List<u8>? {
  // A message is submitted under its own connection's session, and has no CR in it.
  claim before board.Board.submit(_, _, sender, payload) {
    sender == session and not payload.value.has('\r')
  }

  claim if succeeds and result is some(answer) { not answer.has('\r') }

  connection.mark_idle()
  next = read_line(edit connection, session) catch :too_long {
    return if skip_line(edit connection, session) { failure("too-long") } else { none }
  }

  message = try next

  // Some workers would take a CR for the end of a line, and what follows for another machine's job.
  if message.has('\r') { return failure("carriage-return") }
  if not config.has_memory_for_growth(message.size) { return failure("full") }

  match try relay(session, Frozen.of(message)) {
    :reply(reply) if reply.value.has('\r') => failure("bad-reply")
    :reply(reply) => concat(["REPLY ", reply.value, "\n"])
    :crashed => failure("crashed")
    :no_worker => failure("no-worker")
  }
}

fn read_line(edit connection: listener.Connection, session: Session) -> List<u8>? {
  connection.read_line_or(max_message_size, session.news(), () => has_lost_seat(session))
}

// Drops a line that's too long. Returns false if the connection loses its seat first.
fn skip_line(edit connection: listener.Connection, session: Session) -> Bool {
  loop {
    connection.skip(max_message_size)
    rest = read_line(edit connection, session) catch :too_long { continue }
    return rest is not none
  }
}

fn failure(reason: Str) -> List<u8> { concat(["FAILED {reason}\n"]) }

fn relay(session: Session, message: board.Payload) -> Outcome? {
  wait_until_free(session)
  shared_state.change(Live, (live, tx) => live.submit(edit tx, session, message))
  wait_until_free(session)
  shared_state.change(Live, (live, _) => live.take_outcome(session))
}

fn wait_until_free(session: Session) {
  is_free = session.news()
    .wait_until(forever, () => not shared_state.read(Live, live => live.is_busy(session)))
  if not is_free { fail listener.EndReason.draining }
}
