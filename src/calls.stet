// The board's side of a machine's connection.
part of board

pub type Payload = Frozen<List<u8>>

pub type Outcome = reply(Payload) | crashed | no_worker

data Seat { session: Int, outcome: Outcome? = none }

// A message that has no outcome yet.
data Call {
  session: Int,
  payload: Payload,
  waiting_since: MonotonicTime,  // when this try began
  place: Place = :unplaced,
  failed_tries: Size = 0,
}

type Place = unplaced | queued(worker: Name, job: Int) | held(worker: Name)

pub fn Board.connect_machine(edit self, edit tx: Tx, machine: Name) -> Session {
  id = @new_id()
  @seats.put(machine, Seat { session: id })
  wake(edit tx, machine)
  Session { name: machine, id }
}

// A message that it has already sent is still delivered.
pub fn Board.disconnect_machine(edit self, session: Session) {
  if @is_seated(session) { @seats.remove(session.name) }
}

pub fn Board.is_seated(self, session: Session) -> Bool {
  @seats.get(session.name)?.session == session.id
}

// Whether the session is waiting for a call to end, which may be one from an earlier connection.
pub fn Board.is_busy(self, session: Session) -> Bool {
  @is_seated(session) and @calls.has(session.name)
}

pub fn Board.submit(edit self, edit tx: Tx, session: Session, take payload: Payload) {
  require not @is_busy(session)
  claim if old @is_seated(session) {
    @calls.get(session.name) is some(call)
      and call.session == session.id
      and identical(call.payload, payload)
  }

  claim every machine: Name {
    if machine != session.name or not old @is_seated(session) {
      identical(@calls.get(machine), (old @calls).get(machine))
    }
  }

  if not @is_seated(session) { return }
  @calls.put(session.name, Call { session: session.id, payload, waiting_since: Clock.monotonic() })
  @place(edit tx, session.name)
}

// Returns none if a newer connection has taken this one's place.
pub fn Board.take_outcome(edit self, session: Session) -> Outcome? {
  if @is_seated(session) { @seats.at_to_edit(session.name).outcome.take() } else { none }
}

fn Board.finish(edit self, edit tx: Tx, machine: Name, take outcome: Outcome) {
  claim @has_only_moved_calls(old self)

  session = @calls.at(machine).session
  @calls.remove(machine)
  if edit @seats.get_to_edit(machine) is some(seat) and seat.session == session {
    seat.outcome = outcome
  }

  wake(edit tx, machine)
}
