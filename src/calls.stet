// The board's side of a machine's connection.
part of board

pub type Payload = Frozen<List<u8>>

pub type Outcome = reply(Payload) | crashed | no_worker

data Seat { session: Int, token_hash: TokenHash, outcome: Outcome? = none }

// A message that has no outcome yet.
data Call {
  session: Int,
  token_hash: TokenHash,  // that of the connection that sent it
  payload: Payload,
  // When its patience began to run. That's when it came to wait for this try, or else the last tick
  // at which its machine was still talking to its last worker.
  waiting_since: MonotonicTime,
  place: Place = :unplaced,
  tries: Size = 0,             // how many times it has been handed to a worker
  is_withdrawn: Bool = false,  // This lasts even if its token is put back.
}

// A message may be in several workers' lines, and goes to the first that comes to it.
type Place = unplaced | queued(workers: List<Name>, job: Int) | held(worker: Name, job: Int)

fn Place.lines(self) -> [Name] {
  if self is :queued(workers, _) { workers } else { [] }
}

// The workers that it's waiting for, or the one that holds it.
fn Place.workers(self) -> List<Name> {
  if self is :held(worker, _) { [worker] } else { copy @lines() }
}

// Returns the place that's left once the message is out of some of its lines.
fn Place.keep_lines(self, is_kept: fn(Name) -> Bool) -> Place {
  :queued(workers, job) = self else return self
  kept = workers.filter(worker => is_kept(worker))
  if kept.is_empty() { :unplaced } else { :queued(kept, job) }
}

spec fn Board.is_held(self, machine: Name) -> Bool {
  @calls.get(machine)?.place is some(:held(_, _))
}

spec fn Board.is_in_line(self, machine: Name, worker: Name) -> Bool {
  @calls.get(machine)?.place is some(:queued(workers, _)) and workers.has(worker)
}

spec fn Place.job(self) -> Int? {
  match self {
    :unplaced => none
    :queued(_, job) | :held(_, job) => job
  }
}

// Whether each connection is as it was, except that if its own message has ended, it has been given
// an outcome. That's `reply` if there is one, and otherwise a failure.
spec fn Board.has_settled(self, before: Board, reply: Payload?) -> Bool {
  every machine: Name {
    if before.seats.get(machine) is some(seat)
        and before.calls.get(machine)?.session == seat.session
        and not @calls.has(machine) {
      @seats.get(machine) is some(after)
        and after.session == seat.session
        and after.outcome is some(outcome)
        and identical(outcome.payload(), reply)
    } else {
      identical(@seats.get(machine), before.seats.get(machine))
    }
  }
}

spec fn Board.has_other_seats_of(self, before: Board, machine: Name) -> Bool {
  every other: Name {
    other == machine or identical(@seats.get(other), before.seats.get(other))
  }
}

spec fn Outcome.payload(self) -> Payload? {
  if self is :reply(reply) { reply } else { none }
}

// A machine that dials again keeps its seat, since its old connection then ends.
pub fn Board.has_seat_for(self, machine: Name, seat_count: Int) -> Bool {
  @seats.has(machine) or @seats.size() < seat_count
}

pub fn Board.connect_machine(edit self, edit tx: Tx, caller: Caller) -> Session {
  claim fails == not @roster.admits(caller)
  claim if fails { identical(self, old self) }

  // A new connection has no outcome, and can't be taken for the sender of an earlier message.
  claim if succeeds {
    result.name == caller.name
      and @calls.get(caller.name)?.session != result.id
      and @seats.get(caller.name) == Seat { session: result.id, token_hash: caller.token_hash }
  }

  claim @has_other_seats_of(old self, caller.name) and identical(@calls, old @calls)

  @roster.check(caller)
  @unseat(edit tx, caller.name)
  id = @new_id()
  @seats.put(caller.name, Seat { session: id, token_hash: caller.token_hash })
  wake(edit tx, caller.name)
  Session { name: caller.name, id }
}

// A message that it has already sent is still delivered.
pub fn Board.disconnect_machine(edit self, edit tx: Tx, session: Session) {
  claim if (old @seats).get(session.name)?.session == session.id {
    not @seats.has(session.name)
  } else {
    identical(@seats.get(session.name), (old @seats).get(session.name))
  }

  claim @has_other_seats_of(old self, session.name) and identical(@calls, old @calls)

  if @is_seated(session) { @unseat(edit tx, session.name) }
}

pub fn Board.is_seated(self, session: Session) -> Bool {
  @seats.get(session.name)?.session == session.id
}

// Whether the session is waiting for a call to end, which may be one from an earlier connection.
pub fn Board.is_busy(self, session: Session) -> Bool {
  @is_seated(session) and @calls.has(session.name)
}

pub fn Board.submit(edit self, edit tx: Tx, session: Session, take payload: Payload) {
  require not @is_busy(session)
  claim if old @is_seated(session) {
    @calls.get(session.name) is some(call)
      and call.session == session.id
      and identical(call.payload, payload)
  }

  claim every machine: Name {
    if machine != session.name or not old @is_seated(session) {
      identical(@calls.get(machine), (old @calls).get(machine))
    }
  }

  if not @is_seated(session) { return }
  token_hash = @seats.at(session.name).token_hash
  waiting_since = @stopwatch.read()
  @calls.put(session.name, Call { session: session.id, token_hash, payload, waiting_since })
  @join_line(edit tx, session.name)
}

// Returns none if the connection has lost its seat.
pub fn Board.take_outcome(edit self, session: Session) -> Outcome? {
  // A connection gets only its own outcome, and gets it once.
  claim if (old @seats).get(session.name) is some(seat) and seat.session == session.id {
    identical(result, seat.outcome) and @seats.get(session.name) == Seat { ..seat, outcome: none }
  } else {
    result is none and identical(@seats.get(session.name), (old @seats).get(session.name))
  }

  claim @has_other_seats_of(old self, session.name) and identical(@calls, old @calls)

  if @is_seated(session) { @seats.at_to_edit(session.name).outcome.take() } else { none }
}

fn Board.finish(edit self, edit tx: Tx, machine: Name, take outcome: Outcome) {
  proved require not @is_held(machine)
  claim @has_only_moved_calls(old self) and @has_settled(old self, outcome.payload())
  claim not @calls.has(machine) and every other: Name {
    other == machine or identical(@calls.get(other), (old @calls).get(other))
  }

  session = @calls.at(machine).session
  @calls.remove(machine)
  if edit @seats.get_to_edit(machine) is some(seat) and seat.session == session {
    seat.outcome = outcome
  }

  wake(edit tx, machine)
}
