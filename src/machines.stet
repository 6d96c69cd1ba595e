// A machine's connection. Each line is a message, and gets one line in answer.
import shared_state
import tasks
import server/config
import server/listener
import ./board { Live, Outcome, Session }
import ./roster { Caller }

pub const max_message_size = 64 << 10

// `unsettled` counts the messages that it has read, and that neither the board nor an answer has
// accounted for.
pub unique type Seated { session: Session, caller: Caller, unsettled: Int = 0 }
  cleanup leave(session)

fn leave(session: Session) {
  shared_state.change(Live, (live, tx) => live.disconnect_machine(edit tx, session))
}

// Call this however the connection ends, since the machine may have hung up unnoticed long before.
pub fn Seated.log_any_drop(self, edit connection: listener.Connection) {
  _ = has_hung_up(edit connection, @session)
  if @unsettled > 0 or connection.buffered().has('\n') {
    shared_state.change(Live, (live, tx) => live.log_drop(edit tx, @session))
  }
}

// This also takes in any input that has arrived.
fn has_hung_up(edit connection: listener.Connection, session: Session) -> Bool {
  (connection.wait_for(session.news(), 0s, () => false) is :peer_closed) catch _ { true }
}

// Returns none if `seat_count` other machines are connected.
pub fn take_seat(machine: Caller, seat_count: Int) -> Seated? {
  session = shared_state.change(Live, (live, tx) => {
    if live.has_seat_for(machine.name, seat_count) {
      live.connect_machine(edit tx, machine)
    } else {
      none
    }
  })

  Seated { session: try session, caller: machine }
}

pub fn serve(edit connection: listener.Connection, edit seated: Seated) {
  // Nothing that's sent to a machine has a CR in it, which it might take for the end of a line.
  claim before listener.Connection.send(_, sent) { not sent.has('\r') }

  connection.idle_timeout = forever  // A machine may have nothing to say for hours.
  session = seated.session
  tasks.cancel_when(() => converse(edit connection, edit seated), () => wait_until_overdue(session))
}

// A connection that has been replaced or withdrawn gets a moment to say so. Then it has to give up
// its slot, whatever it's waiting for, or one machine could take them all.
fn wait_until_overdue(session: Session) {
  if session.news().wait_until(forever, () => has_lost_seat(session)) { _ = tasks.sleep(100ms) }
}

fn has_lost_seat(session: Session) -> Bool {
  not shared_state.read(Live, live => live.is_seated(session))
}

fn converse(edit connection: listener.Connection, edit seated: Seated) {
  while not has_lost_seat(seated.session)
      and answer_next(edit connection, edit seated) is some(answer) {
    connection.send(answer)
    connection.flush()
  }

  board.check_token(seated.caller)
  connection.send("ERR replaced\n")
  connection.flush()
}

// Returns none if the connection has lost its seat.
fn answer_next(edit connection: listener.Connection, edit seated: Seated) -> List<u8>? {
  // A message is submitted under its own connection's session, and has no CR in it.
  claim before board.Board.submit(_, _, sender, payload) {
    sender == (old seated).session and not payload.value.has('\r')
  }

  claim if succeeds and result is some(answer) { not answer.has('\r') }

  session = seated.session
  connection.mark_idle()
  next = read_line(edit connection, session) catch :too_long {
    return if skip_line(edit connection, session) { failure("too-long") } else { none }
  }

  message = try next

  // Some workers would take a CR for the end of a line, and what follows for another machine's job.
  if message.has('\r') { return failure("carriage-return") }
  if not config.has_memory_for_growth(message.size) {
    return seated.give_up(edit connection, "full")
  }

  match try relay(edit seated, Frozen.of(message)) {
    :reply(reply) if reply.value.has('\r') => failure("bad-reply")
    :reply(reply) => concat(["REPLY ", reply.value, "\n"])
    :crashed => failure("crashed")
    :no_worker => seated.give_up(edit connection, "no-worker")
  }
}

fn read_line(edit connection: listener.Connection, session: Session) -> List<u8>? {
  connection.read_line_or(max_message_size, session.news(), () => has_lost_seat(session))
}

// Drops a line that's too long. Returns false if the connection loses its seat first.
fn skip_line(edit connection: listener.Connection, session: Session) -> Bool {
  loop {
    connection.skip(max_message_size)
    rest = read_line(edit connection, session) catch :too_long { continue }
    return rest is not none
  }
}

fn failure(reason: Str) -> List<u8> { concat(["FAILED {reason}\n"]) }

// Returns the answer to a good message that can't be delivered. A machine that has hung up may
// never read that. Once a stop's time is up there's no telling, so it's logged and isn't answered.
fn Seated.give_up(edit self, edit connection: listener.Connection, reason: Str) -> List<u8> {
  if has_hung_up(edit connection, @session) or tasks.is_canceled() { @unsettled += 1 }
  if tasks.is_canceled() { fail listener.EndReason.draining }
  failure(reason)
}

fn relay(edit seated: Seated, message: board.Payload) -> Outcome? {
  session = seated.session
  seated.unsettled += 1
  wait_until_free(session)
  if has_lost_seat(session) { return none }
  shared_state.change(Live, (live, tx) => live.submit(edit tx, session, message))
  seated.unsettled -= 1
  wait_until_free(session)
  shared_state.change(Live, (live, _) => live.take_outcome(session))
}

fn wait_until_free(session: Session) {
  is_free = session.news()
    .wait_until(forever, () => not shared_state.read(Live, live => live.is_busy(session)))
  if not is_free { fail listener.EndReason.draining }
}
