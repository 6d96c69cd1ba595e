// The switchboard: who is connected, and where each message is. Nothing here waits. The connections
// report what happens, and are woken when there's something for them to send.
part calls
part drops
part exposure
part links
part patience
part pings
part quarantine
part routing
part stopping
part switchover
part talking
part ticks
part turns

import shared_state { Queue, SharedState, Table, Tx, Visitor }
import tasks
import ./inquiry { aftermath, Inquiry, Quarantine, Tie, Verdict, WorkerAnswer }
import ./lineup { Lineup }
import ./plan { Plan }
import ./roster { Caller, Name, Roster, TokenHash }
import ./stopwatch { Stopwatch, tick_interval }

// The most jobs that a worker has at once. The rest wait here, out of the way of a crash.
pub const max_jobs = 16

const news = tasks.Notify.new()

pub shared port Live = SharedState<Board>

pub data Timeouts {
  answer: Duration,    // how long a worker has to answer its oldest job, or a ping
  patience: Duration,  // how long a message waits for a worker to take it
}

pub type Board {
  pub readonly roster: Frozen<Roster>,
  pub readonly plan: Frozen<Plan>,
  test_worker: Name,
  timeouts: Timeouts,
  release_after: RunLength?,  // Without it, only an operator ends a quarantine.
  stopwatch: Stopwatch,       // Every time on the board is one of its readings.
  is_stopping: Bool = false,
  last_id: Int = 0,
  seats: Table<Name, Seat> = Table(),  // the machines that are connected
  calls: Table<Name, Call> = Table(),  // A machine has one at a time, which keeps them in order.
  links: Table<Name, Link> = Table(),  // the workers that are connected
  logged_drops: Table<Name, Int> = Table(),  // each machine's session that `log_drop` must skip
  // each machine's last answer, until its worker has survived it
  last_answers: Table<Name, WorkerAnswer> = Table(),
  pub readonly inquiry: Inquiry = Inquiry(),
  pub readonly quarantines: Table<Name, Quarantine> = Table(),
  pub readonly trials: Table<Name, Trial> = Table(),  // for each machine in quarantine
  pub readonly quarantine_edits: Int = 0,
  pub readonly saved_edits: Int = 0,  // how many of those are on disk
}
  // The test worker is in no handful.
  claim every _, handful in @plan.handfuls { not handful.has(@test_worker) }
  claim every method { @test_worker == old @test_worker }
  claim every method { @release_after == old @release_after }
  // Only a reload changes the roster, the handfuls and their warnings.
  claim every method except [switch_to] {
    identical(@plan, old @plan) and identical(@roster, old @roster)
  }
  // **Withdrawal.** A withdrawn token has no seat, and no worker that takes jobs. Its message is
  // marked, and is never in line again.
  claim every machine: Name {
    if @seats.get(machine) is some(seat) { @roster.gives(seat.token_hash, machine) }
  }
  claim every worker: Name {
    if @links.get(worker) is some(link) {
      link.is_leaving or @roster.gives(link.token_hash, worker)
    }
  }
  claim every machine: Name {
    if @calls.get(machine) is some(call) {
      if call.is_withdrawn {
        call.place is not :queued(_, _)
      } else {
        @roster.gives(call.token_hash, machine)
      }
    }
  }
  // A message has the token of the connection that sent it.
  claim every machine: Name {
    if @calls.get(machine) is some(call)
        and @seats.get(machine) is some(seat)
        and seat.session == call.session {
      seat.token_hash == call.token_hash
    }
  }
  // While a connection has an outcome to take, no other of its machine has a message here.
  claim every machine: Name {
    if @seats.get(machine) is some(seat) and @calls.get(machine) is some(call) {
      seat.outcome is none or seat.session == call.session
    }
  }
  // A message is filed under its own machine when it's submitted, and is never changed.
  claim every method except [submit] {
    every machine: Name {
      if @calls.get(machine) is some(call) {
        (old @calls).get(machine) is some(before)
          and call.session == before.session
          and identical(call.payload, before.payload)
          and call.token_hash == before.token_hash
          and (call.is_withdrawn or not before.is_withdrawn)
      }
    }
  }
  // Only a reload withdraws a message.
  claim every method except [submit, switch_to, withdraw_calls, withdraw_call] {
    every machine: Name {
      if @calls.get(machine) is some(call) {
        (old @calls).get(machine)?.is_withdrawn == call.is_withdrawn
      }
    }
  }
  // A worker has a ticket for a message exactly while the message is marked as held by it.
  claim every worker: Name {
    if @links.get(worker)?.held is some(held) {
      held.all_distinct(ticket => ticket.machine) and every ticket in held {
        @calls.get(ticket.machine)?.place == :held(worker, ticket.job)
      }
    }
  }
  claim every machine: Name {
    if @calls.get(machine)?.place is some(:held(worker, job)) {
      @links.get(worker)?.held is some(held) and held.has(Ticket { machine, job })
    }
  }
  // A message is only ever in line for a worker that its machine may use now.
  claim every machine: Name, worker: Name {
    if @is_in_line(machine, worker) { @may_use(machine, worker) }
  }
  // Ids count up, so a new one isn't in use.
  claim every machine: Name {
    (@seats.get(machine)?.session else @last_id) <= @last_id
      and (@calls.get(machine)?.session else @last_id) <= @last_id
  }
  claim every machine: Name {
    if @calls.get(machine) is some(call) and call.place.job() is some(job) { job <= @last_id }
  }
  // No two messages have the same job id.
  claim every machine: Name, other: Name {
    if @calls.get(machine) is some(call)
        and @calls.get(other) is some(theirs)
        and machine != other {
      call.place.job() is none or call.place.job() != theirs.place.job()
    }
  }
  // A message never ends without an outcome for the connection that sent it, and nothing else gives
  // a connection one. Only `answer` gives a reply.
  claim every method except [
    connect_machine,
    disconnect_machine,
    take_outcome,
    answer,
    finish,
    switch_to,
    unseat,
    unseat_withdrawn,
  ] { @has_settled(old self, none) }
  // A connection that has yet to hear that no worker took its message keeps its seat, or is logged.
  claim every method {
    every machine: Name {
      if (old @seats).get(machine) is some(seat) and seat.outcome is some(:no_worker) {
        @seats.get(machine)?.session == seat.session or @is_logged(machine, seat.session)
      }
    }
  }
  // A machine only ever talks to a worker that was sent its message.
  claim every method except [next_order, hand_over] {
    every machine: Name, worker: Name {
      if @may_be_talking(machine, worker) { (old self).may_be_talking(machine, worker) }
    }
  }
  // The talk lasts until the worker has gone, or is heard from a second after its answer.
  claim every method except [connect_worker, tick, forget_survived_answers] {
    @ends_no_talk(old self)
  }
  // Meanwhile it's sent to no other.
  claim every machine: Name, worker: Name {
    if @last_answers.get(machine) is some(answer)
        and answer.worker != @test_worker
        and (@is_in_line(machine, worker)
          or (@calls.get(machine)?.place is some(:held(holder, _)) and holder == worker)) {
      worker == answer.worker
    }
  }
  // A worker's connection keeps the token that it came with, and once it's leaving it stays so.
  claim every method except [connect_worker] {
    every worker: Name {
      if @links.get(worker) is some(link) {
        (old @links).get(worker) is some(before)
          and link.token_hash == before.token_hash
          and (link.is_leaving or not before.is_leaving)
      }
    }
  }
  // A worker is heard from only when it dials in, or sends DONE, PONG or BYE.
  claim every method except [connect_worker, answer, pong, begin_leaving] {
    every worker: Name {
      if @links.get(worker) is some(link) { (old @links).get(worker)?.heard_at == link.heard_at }
    }
  }
  // Only a worker's failure adds evidence or a quarantine. These methods say which failure.
  claim every method except [
    connect_worker,
    disconnect_worker,
    tick,
    time_workers,
    fail_worker,
    quarantine,
  ] {
    every machine: Name, worker: Name {
      if @has_evidence(machine, worker) { (old self).has_evidence(machine, worker) }
    }
  }
  claim every method except [
    connect_worker,
    disconnect_worker,
    tick,
    time_workers,
    fail_worker,
    quarantine,
    release,
    release_all,
    release_earned,
  ] {
    every machine: Name {
      identical(@quarantines.get(machine), (old @quarantines).get(machine))
    }
  }
  // Unless it's asked to, the board ends a quarantine only if the machine has earned that.
  claim every method except [release, release_all] {
    every machine: Name {
      if (old @quarantines).has(machine) {
        @quarantines.has(machine) or (old self).has_earned_release(machine)
      }
    }
  }
  // Only an answer adds to a run. A trial that's new, or has a new failure, has none.
  claim every method except [answer] { @adds_to_no_run(old self) }

// Whether this worker's failure is held against the machine, as a suspect or in quarantine.
spec fn Board.has_evidence(self, machine: Name, worker: Name) -> Bool {
  @inquiry.blames(machine, worker)
    or (@quarantines.get(machine) is some(quarantine) and quarantine.failures.has(worker))
}

fn Board.visit_tables(edit self, edit visitor: Visitor) {
  @seats.visit(edit visitor)
  @calls.visit(edit visitor)
  @links.visit_with_rows(edit visitor, Link.visit_tables)
  @logged_drops.visit(edit visitor)
  @last_answers.visit(edit visitor)
  @inquiry.visit_tables(edit visitor)
  @quarantines.visit(edit visitor)
  @trials.visit(edit visitor)
}

pub fn Board.new(
  first: Lineup,
  timeouts: Timeouts,
  quarantines: Map<Name, Quarantine>,
  release_after: RunLength? = none,
) -> Board {
  // A restart lets nobody out of quarantine, and puts nobody in.
  claim every machine: Name { result.quarantines.get(machine) == quarantines.get(machine) }
  claim identical(result.plan, first.plan) and identical(result.roster, first.roster)
  claim result.test_worker == first.roster.test_worker and result.release_after == release_after
  claim every machine: Name { result.run_length(machine) == 0 }

  var board = Board {
    roster: first.roster,
    plan: first.plan,
    test_worker: first.roster.test_worker,
    timeouts,
    release_after,
    stopwatch: Stopwatch(),
  }

  for machine, quarantine in quarantines {
    invariant every other: Name {
      identical(
        board.quarantines.get(other),
        if _rest.has(other) { none } else { quarantines.get(other) },
      )
    }

    board.quarantines.put(machine, quarantine)
    board.trials.put(machine, Trial {})
  }

  board
}

pub fn Board.share(take self) -> SharedState<Board> { shared_state.new(self, Board.visit_tables) }

fn Board.new_id(edit self) -> Int {
  @last_id += 1
  @last_id
}

// One connection of a machine or a worker. A newer one under the same name takes its place.
pub type Session { pub readonly name: Name, id: Int }

pub fn Session.news(self) -> tasks.Notify { news.derive_from_text(@name) }

fn wake(edit tx: Tx, name: Name) { tx.wake_all(news.derive_from_text(name)) }
