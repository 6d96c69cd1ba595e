// Finding out whether a worker is still there: when it's pinged, and when its time is up.
part of board

// A ping takes its turn among a worker's jobs, so that it's timed as they are.
data Ping {
  jobs_ahead: Size,    // how many of the jobs that the worker holds were sent before it
  failure_count: Int,  // the inquiry's, when it was sent
}

fn Board.time_workers(edit self, edit tx: Tx, now: MonotonicTime) {
  claim @adds_only_dropped_workers(old self)

  // Time only makes a worker fail if it has owed an answer for the whole timeout.
  claim before Board.fail_worker(board, _, worker) {
    board.links.get(worker) is some(link)
      and (link.ping is not none or link.held.size > 0)
      and now - link.timer_start >= board.timeouts.answer
  }

  for worker in @links.keys().sorted() {
    invariant @adds_only_dropped_workers(old self) and @ends_no_talk(old self)
    invariant every other: Name {
      if @links.has(other) { (old @links).has(other) }
    }

    invariant every machine: Name, other: Name {
      if @may_be_talking(machine, other) { (old self).may_be_talking(machine, other) }
    }

    link = @links.at(worker)
    if link.owes_answer() and now - link.timer_start >= @timeouts.answer {
      @fail_worker(edit tx, worker)
    } else if @is_due_a_ping(link) {
      @alert(edit tx, worker)
    }
  }
}

// Pinging an idle worker finds out that it's gone before a message is lost on it.
fn Board.is_due_a_ping(self, link: Link) -> Bool {
  not link.owes_answer() and @stopwatch.now - link.timer_start >= @timeouts.answer / 2
}

// A worker that hasn't been heard from a second after an answer is pinged, even if it's busy.
fn Board.doubt_silent_workers(edit self, edit tx: Tx, now: MonotonicTime) {
  claim @has_only_moved_calls(old self)

  var silent = Set<Name>()
  @last_answers.each((_, answer) => if now - answer.answered_at > aftermath {
    silent.add(answer.worker)
  })

  @inquiry.each_answer(answer => if now - answer.answered_at > aftermath {
    silent.add(answer.worker)
  })

  // A release may be waiting on an answer that has given way to the machine's next job.
  @trials.each(
    (_, trial) => if trial.run is some(run)
        and now - run.first_at > aftermath
        and @may_have_hung(run) {
      silent.add(@test_worker)
    }
  )

  for worker in silent.keys().sorted() {
    @links.at_to_edit(worker).is_in_doubt = true
    @alert(edit tx, worker)
  }
}

// A suspect goes only to a worker that has shown itself alive since the suspect's last failure.
// Otherwise an outage that took many workers at once would look like a machine crashing them in
// turn.
fn Board.is_checked_for(self, worker: Name, machine: Name) -> Bool {
  failure = @inquiry.latest_failure(machine) else return true
  @links.at(worker).checked_after >= failure
}

fn Board.ping(edit self, worker: Name) -> Order {
  claim result is :ping and @has_only_moved_calls(old self)

  edit link = @links.at_to_edit(worker)
  link.expect_answer(@stopwatch.read())
  link.ping = Ping { jobs_ahead: link.held.size, failure_count: @inquiry.failure_count }
  :ping
}

pub fn Board.pong(edit self, session: Session) {
  if not @is_linked(session) { return }
  edit link = @links.at_to_edit(session.name)
  now = @stopwatch.read()
  link.hear(now)
  if link.owes_ping_first() { link.timer_start = now }
  if link.ping.take() is some(ping) { link.checked_after = ping.failure_count }
}
