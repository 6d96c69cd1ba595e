// The board's side of a worker's connection, and what follows when a worker fails.
part of board

data Ticket { machine: Name, job: Int }

data Link {
  session: Int,
  token_hash: TokenHash,
  timer_start: MonotonicTime,  // when it came to owe its oldest answer, or last owed one
  heard_at: MonotonicTime,     // when it dialed in, or last sent DONE, PONG or BYE
  had_room_at: MonotonicTime,  // when it was last known to be able to take a job
  is_in_doubt: Bool = false,   // Hearing from it now would show that it has survived an answer.
  ping: Ping? = none,          // sent, and not yet answered
  // the inquiry's `failure_count` when it dialed in, or at its last answered ping
  checked_after: Int,
  turn: Turn? = none,             // the tied suspects that have been sent its way
  line: Queue<Ticket> = Queue(),  // not yet sent, and perhaps no longer waiting here
  held: List<Ticket> = [],        // sent, and not yet answered
  has_news: Bool = false,         // Its connection should ask for the next order.
  is_leaving: Bool = false,       // It has said goodbye or been dismissed, and takes no more jobs.
  has_left: Bool = false,         // The relay has said goodbye too, so its going isn't a failure.
}

fn Link.visit_tables(edit self, edit visitor: Visitor) { @line.visit(edit visitor) }

fn Link.load(self) -> Int { @line.size() + @held.size }

fn Link.owes_answer(self) -> Bool { @ping is not none or not @held.is_empty() }

fn Link.owes_ping_first(self) -> Bool { @ping?.jobs_ahead == 0 }

// Call this for each DONE, PONG or BYE.
fn Link.hear(edit self, now: MonotonicTime) {
  @heard_at = now
  @is_in_doubt = false
}

// Call this before sending anything that needs an answer.
fn Link.expect_answer(edit self, now: MonotonicTime) {
  if not @owes_answer() { @timer_start = now }
}

// What to send to a worker. Only `next_order` makes a Job.
pub type Order = job(Job) | ping | bye
pub type Job { pub readonly id: Int, pub readonly machine: Name, pub readonly payload: Payload }

pub data UnknownJob {}

pub fn Board.connect_worker(edit self, edit tx: Tx, caller: Caller) -> Session {
  claim fails == not @roster.admits(caller)
  claim if fails { identical(self, old self) }
  claim if succeeds { @links.get(caller.name)?.token_hash == caller.token_hash }
  claim @adds_only_failure_of(caller.name, old self)

  @roster.check(caller)
  worker = caller.name
  if @links.has(worker) { @fail_worker(edit tx, worker) }
  id = @new_id()
  now = @stopwatch.read()
  @links.put(worker, Link {
    session: id,
    token_hash: caller.token_hash,
    timer_start: now,
    heard_at: now,
    had_room_at: now,
    checked_after: @inquiry.failure_count,
  })

  @line_up_unplaced(edit tx)
  Session { name: worker, id }
}

// This counts as a failure, unless the worker had finished leaving, the relay is stopping, or
// `is_cut_off` says that the relay itself ended the connection.
pub fn Board.disconnect_worker(edit self, edit tx: Tx, session: Session, is_cut_off: Bool) {
  claim @adds_only_failure_of(session.name, old self)
  claim if is_cut_off
      or old @is_stopping
      or not old @is_linked(session)
      or (old @links).at(session.name).has_left {
    every machine: Name, worker: Name {
      if @has_evidence(machine, worker) { (old self).has_evidence(machine, worker) }
    }
  }

  if not @is_linked(session) { return }
  if is_cut_off or @is_stopping or @links.at(session.name).has_left {
    @clear_harmless()

    // It didn't stay long enough to show that these are harmless.
    for machine in @talkers(session.name) { @inquiry.forget_answer(machine) }
    if is_cut_off and @is_stopping { @log_last_tries(edit tx, session.name) }
    @drop_worker(edit tx, session.name)
  } else {
    @fail_worker(edit tx, session.name)
  }
}

pub fn Board.is_linked(self, session: Session) -> Bool {
  @links.get(session.name)?.session == session.id
}

pub fn Board.has_news(self, session: Session) -> Bool {
  not @is_linked(session) or @links.at(session.name).has_news
}

pub fn Board.connected_workers(self) -> List<Name> { @links.keys() }

pub type WorkerState = up | leaving | down

// `jobs` is how many it has been sent and hasn't answered.
pub data WorkerStatus { state: WorkerState, jobs: Size }

pub fn Board.worker_status(self, worker: Name) -> WorkerStatus {
  link = @links.get(worker) else return WorkerStatus { state: :down, jobs: 0 }
  WorkerStatus { state: if link.is_leaving { :leaving } else { :up }, jobs: link.held.size }
}

fn Board.alert(edit self, edit tx: Tx, worker: Name) {
  claim @has_only_moved_calls(old self)
  claim identical(@calls, old @calls) and identical(@seats, old @seats)

  @links.at_to_edit(worker).has_news = true
  wake(edit tx, worker)
}

// Returns the next thing to send to this worker, if there's anything.
pub fn Board.next_order(edit self, session: Session) -> Order? {
  // **Confinement.** A job goes only to a worker in its machine's handful, or in quarantine only to
  // the test worker.
  claim if result is some(:job(job)) {
    if (old @quarantines).has(job.machine) {
      session.name == old @test_worker
    } else {
      (old @plan).handfuls.get(job.machine) is some(handful) and handful.has(session.name)
    }
  }

  // No job goes to a worker whose token is withdrawn, or holds a message that was sent with one.
  claim if result is some(:job(job)) {
    (old @links).get(session.name) is some(link)
      and link.session == session.id
      and not link.is_leaving
      and @roster.gives(link.token_hash, session.name)
      and (old @calls).get(job.machine) is some(call)
      and @roster.gives(call.token_hash, job.machine)
      and not call.is_withdrawn
  }

  // A worker that's told BYE has left, and only one that's leaving and holds no job is told that.
  claim if result is some(:bye) {
    @links.get(session.name) is some(link)
      and link.has_left
      and link.is_leaving
      and link.held.is_empty()
  }

  // The test worker gets nobody else's.
  claim if result is some(:job(job)) and session.name == @test_worker {
    @quarantines.has(job.machine)
  }

  // A job holds the message of the machine that it names.
  claim if result is some(:job(job)) {
    (old @calls).get(job.machine) is some(call) and identical(job.payload, call.payload)
  }

  claim if result is some(:job(job)) {
    not (old self).is_held(job.machine)
      and @calls.get(job.machine)?.place == :held(session.name, job.id)
  }

  // That job is the only way for a machine to begin talking to a worker.
  claim every machine: Name, worker: Name {
    if @may_be_talking(machine, worker) and not (old self).may_be_talking(machine, worker) {
      worker == session.name and result is some(:job(job)) and job.machine == machine
    }
  }

  if not @is_linked(session) { return none }
  worker = session.name
  @links.at_to_edit(worker).has_news = false
  link = @links.at(worker)
  if link.is_leaving and link.held.is_empty() {
    @links.at_to_edit(worker).has_left = true
    return :bye
  }

  if link.is_in_doubt and link.ping is none { return @ping(worker) }
  if not @has_room(worker) { return none }

  while @links.at_to_edit(worker).line.pop_front() is some(ticket) {
    invariant @has_only_moved_calls(old self)

    if not @is_live(worker, ticket) { continue }
    if @is_checked_for(worker, ticket.machine) { return :job(@hand_over(worker, ticket)) }
    @links.at_to_edit(worker).line.push_front(ticket)
    return if @links.at(worker).ping is none { @ping(worker) } else { none }
  }

  if @is_due_a_ping(@links.at(worker)) { @ping(worker) } else { none }
}

// Whether a worker could be sent a job now.
fn Board.has_room(self, worker: Name) -> Bool {
  link = @links.at(worker)

  // The test worker has one job at a time, so that few messages are lost when it crashes.
  room = if worker == @test_worker { 1 } else { max_jobs }
  not link.is_leaving and not link.owes_ping_first() and link.held.size < room
}

// Whether a ticket in this worker's line is for a message that's still waiting there.
fn Board.is_live(self, worker: Name, ticket: Ticket) -> Bool {
  @calls.get(ticket.machine)?.place is some(:queued(workers, job))
    and job == ticket.job
    and workers.has(worker)
}

fn Board.hand_over(edit self, worker: Name, ticket: Ticket) -> Job {
  proved require @is_live(worker, ticket)
  claim result.id == ticket.job and result.machine == ticket.machine
  claim identical(result.payload, (old @calls).get(ticket.machine)?.payload)
  claim @calls.get(ticket.machine)?.place == :held(worker, ticket.job)
  claim every machine: Name, other: Name {
    if @may_be_talking(machine, other) and not (old self).may_be_talking(machine, other) {
      machine == ticket.machine and other == worker
    }
  }

  @last_answers.remove(ticket.machine)
  edit link = @links.at_to_edit(worker)
  link.expect_answer(@stopwatch.read())
  link.held.push(ticket)
  edit call = @calls.at_to_edit(ticket.machine)
  call.place = :held(worker, ticket.job)
  call.tries += 1
  Job { id: ticket.job, machine: ticket.machine, payload: call.payload }
}

pub fn Board.answer(edit self, edit tx: Tx, session: Session, job: Int, take reply: Payload) {
  // **Replies.** A reply ends just the message that this worker holds under that id, and goes to
  // the connection that sent it.
  claim every machine: Name {
    if old @is_linked(session) and (old @calls).get(machine)?.place == :held(session.name, job) {
      succeeds and not @calls.has(machine)
    } else {
      identical(@calls.get(machine), (old @calls).get(machine))
    }
  }

  claim @has_settled(old self, reply)

  // It adds at most one to a run, and only to that of the machine whose message it ends.
  claim every machine: Name {
    if (old @calls).has(machine) and not @calls.has(machine) {
      @run_length(machine) <= (old self).run_length(machine) + 1
    } else {
      identical(@trials.get(machine), (old @trials).get(machine))
    }
  }

  // The second is counted from this answer.
  claim every machine: Name {
    identical(@last_answers.get(machine), (old @last_answers).get(machine))
      or any Stopwatch.read(_) returned now {
        @last_answers.get(machine) == WorkerAnswer { worker: session.name, answered_at: now }
      }
  }

  if not @is_linked(session) { return }
  now = @stopwatch.read()
  edit link = @links.at_to_edit(session.name)
  at = link.held.find_where(ticket => ticket.job == job) else fail UnknownJob {}
  ticket = link.held.remove(at)
  link.hear(now)

  // Timing each job from when it was sent would make a worker that's only busy look stuck.
  if at == 0 and not link.owes_ping_first() { link.timer_start = now }
  if edit link.ping is some(ping) and at < ping.jobs_ahead { ping.jobs_ahead -= 1 }

  // The worker keeps its other tickets.
  prove every other in (old @links).at(session.name).held {
    other == ticket or @links.at(session.name).held.has(other)
  }

  @calls.at_to_edit(ticket.machine).place = :unplaced
  prove every machine: Name {
    if @calls.get(machine)?.place is some(:held(worker, id)) {
      @links.get(worker)?.held is some(held) and held.has(Ticket { machine, job: id })
    }
  }

  answer = WorkerAnswer { worker: session.name, answered_at: now }
  @last_answers.put(ticket.machine, answer)
  @inquiry.record_answer(ticket.machine, answer)
  if edit @trials.get_to_edit(ticket.machine) is some(trial) {
    trial.count_answer(now, @release_after)
  }

  @finish(edit tx, ticket.machine, :reply(reply))
}

// The worker still has to answer the jobs that it holds. Otherwise a message that made workers exit
// politely could go around for ever.
pub fn Board.begin_leaving(edit self, edit tx: Tx, session: Session) {
  if not @is_linked(session) { return }
  edit link = @links.at_to_edit(session.name)
  link.hear(@stopwatch.read())
  link.is_leaving = true
  @stop_waiting_for(session.name)
  @line_up_unplaced(edit tx)
}

// The verdict comes before any retry, so that a culprit's message doesn't crash one more.
fn Board.fail_worker(edit self, edit tx: Tx, worker: Name) {
  claim @adds_only_failure_of(worker, old self)
  claim every other: Name {
    @links.has(other) == (other != worker and (old @links).has(other))
  }

  // **Witnesses.** The inquiry is told of exactly the machines that were talking to this worker.
  claim before Inquiry.record_failure(_, failed, talkers, _) {
    failed == worker and every machine: Name {
      talkers.has(machine) == (old self).is_talking(machine, worker)
    }
  }

  claim (Inquiry.record_failure called) == (worker != @test_worker)

  // A machine enters quarantine by its own verdict, and in no other way.
  claim every Inquiry.record_failure(_, _, _, _) returned found {
    if found is some(verdict) {
      identical(@quarantines.get(verdict.machine), verdict.quarantine)
    }
  }

  claim every machine: Name {
    identical(@quarantines.get(machine), (old @quarantines).get(machine))
      or any Inquiry.record_failure(_, _, _, _) returned found { found?.machine == machine }
  }

  // The test worker's failure ends the run of each machine that was talking to it.
  claim every machine: Name {
    if worker == @test_worker and (old self).is_talking(machine, worker) {
      @run_length(machine) == 0
    }
  }

  @clear_harmless()
  talkers = @talkers(worker)
  tx.log_after_commit("worker {worker} failed, while talking to {talkers.size} machines")
  if worker == @test_worker {
    for machine in talkers {
      invariant every other: Name {
        if talkers.has(other) and not _rest.has(other) {
          @run_length(other) == 0
        } else {
          identical(@trials.get(other), (old @trials).get(other))
        }
      }

      if edit @trials.get_to_edit(machine) is some(trial) { trial.count_failure() }
    }
  } else if @inquiry.record_failure(worker, talkers, Clock.now()) is some(verdict) {
    @quarantine(edit tx, verdict)
  }

  @drop_worker(edit tx, worker)
}

// Whether all the evidence that's new is this worker's, against machines that may have been talking
// to it.
spec fn Board.adds_only_failure_of(self, worker: Name, before: Board) -> Bool {
  every machine: Name, failed: Name {
    if @has_evidence(machine, failed) and not before.has_evidence(machine, failed) {
      failed == worker and before.may_be_talking(machine, worker)
    }
  }
}

fn Board.drop_worker(edit self, edit tx: Tx, worker: Name) {
  claim not @links.has(worker)
  claim every other: Name {
    other == worker or identical(@links.get(other)?.held, (old @links).get(other)?.held)
  }

  claim every machine: Name {
    if @last_answers.has(machine) {
      identical(@last_answers.get(machine), (old @last_answers).get(machine))
    }
  }

  held = @unlink(worker)
  wake(edit tx, worker)
  spec dropped = self
  for ticket in held {
    invariant @has_only_moved_calls(dropped) and @has_settled(old self, none)
    invariant every machine: Name {
      if @calls.get(machine) is some(call) { (old @calls).get(machine)?.session == call.session }
    }

    @retry(edit tx, ticket.machine, worker)
  }

  @stop_waiting_for(worker)
  prove @has_settled(old self, none)
  @line_up_unplaced(edit tx)  // Some may have been waiting for it to go.
}

// Forgets a worker, and returns the tickets for the messages that it had.
fn Board.unlink(edit self, worker: Name) -> List<Ticket> {
  claim not @links.has(worker) and every ticket in result { not @is_held(ticket.machine) }
  claim every other: Name {
    other == worker or identical(@links.get(other), (old @links).get(other))
  }

  claim every machine: Name {
    if @last_answers.has(machine) {
      identical(@last_answers.get(machine), (old @last_answers).get(machine))
    }
  }

  held = copy @links.at(worker).held
  for i, ticket in held {
    invariant every machine: Name {
      if any done in held[..i] { done.machine == machine } {
        (old @calls).get(machine) is some(before)
          and identical(@calls.get(machine), Call { ..before, place: :unplaced })
      } else {
        identical(@calls.get(machine), (old @calls).get(machine))
      }
    }

    @calls.at_to_edit(ticket.machine).place = :unplaced
  }

  @links.remove(worker)
  answered = @last_answers.keys_where((_, answer) => answer.worker == worker)
  prove every machine in answered { @last_answers.get(machine)?.worker == worker }
  for machine in answered {
    invariant every other: Name {
      identical(@last_answers.get(other), (old @last_answers).get(other))
        or (not @last_answers.has(other) and answered.has(other))
    }

    @last_answers.remove(machine)
  }

  held
}
