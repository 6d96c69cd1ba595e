// The log's `dropped messages` line, which a connection gets once if it loses any whole message.
//
// A message is first with its connection, then a call on the board, and at last an outcome on a
// seat. Each way of losing it has a function here, and they all end in `log_drop`. So a connection
// can come to that several times: with its leftovers as it ends, and with the one message that it
// has on the board, before or after. `logged_drops` makes those one line.
part of board

// Logs that a connection has lost messages, unless that has been said.
fn Board.log_drop(edit self, edit tx: Tx, session: Session) {
  // A connection is marked as logged only along with its line, and gets no second one while it is.
  claim (Tx.log_after_commit called) == not (old self).is_logged(session.name, session.id)
  claim every machine: Name, id: Int {
    if @is_logged(machine, id) and not (old self).is_logged(machine, id) {
      machine == session.name and id == session.id
    }
  }

  if @logged_drops.get(session.name) == session.id { return }

  // Only the connection whose message is on the board can come here again. A machine has one mark,
  // which its other connections mustn't take from that one.
  if @calls.get(session.name)?.session == session.id or @untold_sender(session.name) == session {
    @logged_drops.put(session.name, session.id)
  }

  tx.log_after_commit("dropped messages from {session.name}")
}

spec fn Board.is_logged(self, machine: Name, session: Int) -> Bool {
  @logged_drops.get(machine) == session
}

// ## With its connection

// What a machine's connection knows of its messages, and the board doesn't.
pub data Leftovers {
  has_unread: Bool = false,           // A whole message has arrived, and hasn't been read.
  has_unsubmitted: Bool = false,      // One has been read, and hasn't been put on the board.
  has_unheard_failure: Bool = false,  // One reached no worker, and the machine may never hear so.
}

// Call this once, as a machine's connection ends.
pub fn report_leftovers(session: Session, leftovers: Leftovers) {
  if leftovers.has_unread or leftovers.has_unsubmitted or leftovers.has_unheard_failure {
    shared_state.change(Live, (live, tx) => live.log_drop(edit tx, session))
  }
}

// ## As a call

// The connection that sent this machine's message.
fn Board.sender(self, machine: Name) -> Session {
  Session { name: machine, id: @calls.at(machine).session }
}

// Ends a message that no worker is going to get. It's lost if nobody is left to be told.
fn Board.abandon_call(edit self, edit tx: Tx, machine: Name) {
  proved require not @is_held(machine)

  sender = @sender(machine)
  if not @is_seated(sender) { @log_drop(edit tx, sender) }
  @finish(edit tx, machine, :no_worker)
}

// Call this before a stop cuts a worker off. These messages then end as `crashed`, too late for
// anyone to be told, and `log_unanswered` finds the worker's others.
fn Board.log_last_tries(edit self, edit tx: Tx, worker: Name) {
  ending = @links.at(worker).held.filter(ticket => @is_on_last_try(ticket.machine, worker))
  for ticket in ending { @log_drop(edit tx, @sender(ticket.machine)) }
}

// Call this once the connections have ended. The messages that are left end with the relay.
pub fn Board.log_unanswered(edit self, edit tx: Tx) {
  claim every machine: Name {
    if (old @calls).get(machine) is some(call) { @is_logged(machine, call.session) }
  }

  machines = @calls.keys()
  prove every machine: Name { machines.has(machine) == @calls.has(machine) }
  for i, machine in machines {
    invariant every done: Name {
      if machines[..i].has(done) and @calls.get(done) is some(call) {
        @is_logged(done, call.session)
      }
    }

    @log_drop(edit tx, @sender(machine))
  }
}

// ## As an outcome

// The machine's connection, if it has yet to hear that no worker took its message.
fn Board.untold_sender(self, machine: Name) -> Session? {
  seat = try @seats.get(machine)
  if seat.outcome is some(:no_worker) { Session { name: machine, id: seat.session } } else { none }
}

// Takes away a machine's seat, if it has one, along with any outcome that's waiting there.
fn Board.unseat(edit self, edit tx: Tx, machine: Name) {
  claim not @seats.has(machine) and @has_other_seats_of(old self, machine)
  claim if (old @seats).get(machine) is some(seat) and seat.outcome is some(:no_worker) {
    @is_logged(machine, seat.session)
  }

  claim every other: Name {
    other == machine or @logged_drops.get(other) == (old @logged_drops).get(other)
  }

  if @untold_sender(machine) is some(sender) { @log_drop(edit tx, sender) }
  @seats.remove(machine)
}
